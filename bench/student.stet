// A simulated student, who writes out a given program with typos and second thoughts.
import random
import replaypack { Action, Event }

type Student {
  rng: random.Rng,
  text: Text = "",
  cursor: Int = 0,

  // How much of the text comes after the place where new lines are going.
  tail_size: Int = 0,
  time: Int = 1_800_000_000_000,
  events: List<Event> = [],
}

// Returns a session that starts with an empty document and ends with `program`. Times are in ms.
pub fn write_out(program: Str, seed: Int) -> List<Event> {
  var student = Student { rng: random.new(seed) }
  for number, line in program.split('\n').list() {
    student.write_line(if number > 0 { "\n" } else { "" }, line)
  }

  student.events
}

// Returns a session that adds lines of `program` here and there in `starter`, and pastes a few of
// them from outside. It ends once it has `event_count` events.
pub fn build_on(starter: Str, program: Str, event_count: Int, seed: Int) -> List<Event> {
  var student = Student { rng: random.new(seed), text: starter }, number = 0
  lines = program.lines()
  while student.events.size < event_count and number < lines.size {
    if number == 0 or student.rng.chance(0.05) { student.move_on() }
    if student.rng.chance(0.02) {
      pasted = lines[number..].first_items(2 + student.rng.below(10))
      student.insert(3000.0, pasted.map(line => "\n{line}").join(""))
      number += pasted.size
    } else {
      student.write_line("\n", lines[number])
      number += 1
    }
  }

  student.events
}

fn Student.write_line(edit self, line_break: Str, line: Str) {
  code = line.trim_start()

  // The editor indents each new line by itself.
  @insert(500.0, "{line_break}{line[..line.size - code.size]}")
  @type_words(code)
  match @rng.below(100) {
    0..=14 => @retype_earlier_word()
    15..=24 => @look_around()
    25..=27 => @cut_and_undo()
    28..=30 => @try_a_copy()
    else => {}
  }

  if @cursor != @work_end() { @select(900.0, @work_end(), @work_end()) }
}

fn Student.work_end(self) -> Int { @text.size - @tail_size }

// Goes to the end of any line, to write there.
fn Student.move_on(edit self) {
  click = @rng.below(@text.size + 1)
  end = click + @text.bytes[click..].find_or_end('\n')
  @tail_size = @text.size - end
  @select(5000.0, end, end)
}

fn Student.type_words(edit self, code: Str) {
  for word in code.split_inclusive(' ') {
    var pause = 260.0
    for key in word.chars {
      if @rng.chance(0.03) { @make_typo() }
      @insert(pause, "{key}")
      pause = if key is 'a'..='z' { 130.0 } else { 240.0 }
    }
  }
}

fn Student.make_typo(edit self) {
  count = 1 + @rng.below(3)
  for _ in 0..count { @insert(130.0, "{Char(u8(97 + @rng.below(26)))}") }
  for erased in 0..count {
    @delete(if erased == 0 { 400.0 } else { 110.0 }, @cursor - 1, @cursor)
  }
}

fn Student.retype_earlier_word(edit self) {
  click = @boundary(@work_end() - @rng.below(1500))
  from = (@text.bytes[..click].find_last_where(byte => not byte.is_letter()) else -1) + 1
  to = click + (@text.bytes[click..@work_end()].find_where(byte => not byte.is_letter()) else 0)
  word = copy @text[from..to]
  @select(2500.0, click, click)
  @select(150.0, from, to)
  @delete(600.0, from, to)
  @type_words(word)
}

// Holds down the up arrow.
fn Student.look_around(edit self) {
  column = @cursor - @line_start(@cursor)
  for step in 0..1 + @rng.below(12) {
    end = max(@line_start(@cursor) - 1, 0)
    to = @boundary(min(@line_start(end) + column, end))
    @select(if step == 0 { 1500.0 } else { 35.0 }, to, to)
  }
}

fn Student.cut_and_undo(edit self) {
  (from, lines) = @select_lines()
  @delete(700.0, from, from + lines.size)
  @insert(4000.0, lines)
}

fn Student.try_a_copy(edit self) {
  (_, lines) = @select_lines()
  end = @work_end()
  @select(1200.0, end, end)
  @insert(500.0, lines)
  @delete(6000.0, end, @work_end())
}

fn Student.select_lines(edit self) -> (Int, Text) {
  to = @line_start(@boundary(@work_end() - @rng.below(1500)))
  from = @line_start(@boundary(to - @rng.below(300)))
  @select(2500.0, from, from)
  @select(800.0, from, to)
  (from, copy @text[from..to])
}

fn Student.boundary(self, rough: Int) -> Int { @text.first_bytes(max(rough, 0)).size }

fn Student.line_start(self, at: Int) -> Int { (@text.bytes[..at].find_last('\n') else -1) + 1 }

fn Student.insert(edit self, pause: F64, text: Str) {
  if text.is_empty() { return }
  @record(pause, :insert(@cursor, text))
  @text.insert(@cursor, text)
  @cursor += text.size
}

fn Student.delete(edit self, pause: F64, from: Int, to: Int) {
  @record(pause, :delete(from, to))
  @text.replace_range(from, to, "")
  @cursor = from
}

fn Student.select(edit self, pause: F64, anchor: Int, head: Int) {
  @record(pause, :select(anchor, head))
  @cursor = head
}

// People's pauses vary around a typical one by a factor, and not by a fixed amount.
fn Student.record(edit self, pause: F64, take action: Action) {
  @time += (pause * (0.45 * @rng.normal()).exp()).to_int() else panic("a pause is finite")
  @events.push(Event { time: @time, action })
}
