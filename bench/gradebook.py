"""Keeps each student's scores, and prints a report for the class."""
import csv
import sys

PASSING_SCORE = 60


class Student:
    def __init__(self, name):
        self.name = name
        self.scores = []

    def add_score(self, score):
        if score < 0 or score > 100:
            raise ValueError(f"score out of range: {score}")
        self.scores.append(score)

    def average(self):
        if not self.scores:
            return 0
        return sum(self.scores) / len(self.scores)

    def is_passing(self):
        return self.average() >= PASSING_SCORE


def letter_grade(average):
    if average >= 90:
        return "A"
    if average >= 80:
        return "B"
    if average >= 70:
        return "C"
    if average >= PASSING_SCORE:
        return "D"
    return "F"


def read_students(path):
    students = {}
    with open(path, newline="") as file:
        for name, score in csv.reader(file):
            if name not in students:
                students[name] = Student(name)
            students[name].add_score(int(score))
    return list(students.values())


def class_average(students):
    total = 0
    for student in students:
        total += student.average()
    return total / len(students)


def print_report(students):
    students.sort(key=lambda student: student.average(), reverse=True)
    for student in students:
        average = student.average()
        mark = "✓" if student.is_passing() else "✗"
        print(f"{student.name:20} {average:5.1f} {letter_grade(average)} {mark}")
    print(f"Class average: {class_average(students):.1f}")


if __name__ == "__main__":
    if len(sys.argv) != 2:
        sys.exit("usage: gradebook.py SCORES.csv")
    print_report(read_students(sys.argv[1]))
