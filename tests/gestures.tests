// Makes sessions from generated values.
import replaypack { Action, File }
import ./model { State }
import ./session { Session }

pub type Place = cursor | anchor | near(i8) | anywhere(u16) | end
pub type Snippet = letter | accent | emoji | newline | word | block | other(Text)
pub type Delay = short(u8) | ticks(u8) | back(u8) | reset(Int)

// Any list of these makes a valid session.
pub type Gesture =
  | insert(Place, Snippet)
  | duplicate(Place, Place, Place)
  | backspace
  | delete(Place, Place)
  | move(Place)
  | select(Place, Place)

pub fn session_of(start: Str, gestures: [(Delay, Gesture)]) -> Session {
  var session = Session(start), time = 0
  for (delay, gesture) in gestures {
    time = match delay {
      :short(n) => time +% Int(n)
      :ticks(n) => time +% 16 * Int(n)
      :back(n) => time -% Int(n)
      :reset(to) => to
    }

    session.add_at(time, action_of(session.now, gesture))
  }

  session
}

pub type Name = a | b | main | longest | too_long | empty

// A `Passage` is a part of some file's text, as it is or as it was a few events ago.
pub data Passage { name: Name, age: u8, from: u8, size: u16 }

pub type Attempt =
  | gesture(Gesture)
  | paste(Place, Passage)
  | create(Name, Passage)
  | open(Name)
  | rename(Name, Name)
  | remove(Name)

pub fn project_session_of(file_count: u8, attempts: [Attempt]) -> Session {
  var session = Session.of_files(List.filled_by((3 + Int(file_count)) % 4, i => {
    File { name: name_of(Name.all[i]), text: "{i}{text_of(:block).repeat(i)}" }
  }))

  add_attempts(edit session, attempts)
  session
}

// Those that the rules refuse are left out.
pub fn add_attempts(edit session: Session, attempts: [Attempt], start_time: Int = 0) {
  for number, attempt in attempts {
    action = action_for(session, attempt)
    if session.now.accepts(action) { session.add_at(start_time +% number, action) }
  }
}

pub fn action_for(session: Session, attempt: Attempt) -> Action {
  match attempt {
    :gesture(gesture) => action_of(session.now, gesture)
    :paste(place, passage) => :insert(position_of(session.now, place), quote(session, passage))
    :create(name, passage) => :create(name_of(name), quote(session, passage))
    :open(name) => :open(name_of(name))
    :rename(from, to) => :rename(name_of(from), name_of(to))
    :remove(name) => :remove(name_of(name))
  }
}

fn quote(session: Session, passage: Passage) -> Text {
  state = session.states[max(session.states.size - 1 - passage.age % 4, 0)]
  text = state.text_of(name_of(passage.name)) else return ""
  text[text.first_bytes(passage.from % 32).size..].first_bytes(500 - passage.size % 500)
}

fn name_of(name: Name) -> Text {
  match name {
    :longest => "{"é".repeat(127)}!"
    :too_long => "é".repeat(128)
    :empty => ""
    :a | :b | :main => name.name
  }
}

fn action_of(state: State, gesture: Gesture) -> Action {
  match gesture {
    :insert(place, snippet) => :insert(position_of(state, place), text_of(snippet))
    :duplicate(a, b, place) => {
      (from, to) = range_of(state, a, b)
      :insert(position_of(state, place), state.text[from..to].first_bytes(500))
    }
    :backspace => :delete(position_of(state, :near(-1)), state.selection.head)
    :delete(a, b) => {
      (from, to) = range_of(state, a, b)
      :delete(from, to)
    }
    :move(place) => :select(position_of(state, place), position_of(state, place))
    :select(a, b) => :select(position_of(state, a), position_of(state, b))
  }
}

fn range_of(state: State, a: Place, b: Place) -> (Int, Int) {
  (first, second) = (position_of(state, a), position_of(state, b))
  (min(first, second), max(first, second))
}

fn position_of(state: State, place: Place) -> Int {
  rough = match place {
    :cursor => state.selection.head
    :anchor => state.selection.anchor
    :near(distance) => max(state.selection.head + Int(distance), 0)
    :anywhere(at) => Int(at) % (state.text.size + 1)
    :end => state.text.size
  }

  state.text.first_bytes(rough).size
}

fn text_of(snippet: Snippet) -> Text {
  match snippet {
    :letter => "e"
    :accent => "é"
    :emoji => "🐍"
    :newline => "\n    "
    :word => "total"
    :block => "for größe in sizes:\r\n\ttotal += größe\n\n    print(total)  # 合計\n"
    :other(text) => text
  }
}
