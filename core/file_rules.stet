// What events do to files, by name. The packer and the player both claim that an event is one that
// their scene `accepts`, and leads to the scene `after` it. Those are defined by slots, and these
// show that the slots can't get mixed up.
import ./backdrop { Span }
import ./document { edited, fits, is_left_by }
import ./event { Action, Selection }
import ./scene { Deed, Scene, Sheet, deed_of, scene_stays_sound }
import ./shelf { max_files, nowhere, span_of }

spec fn is_about(scene: Scene, deed: Deed, name: Text) -> Bool {
  match deed {
    :insert(_, _) | :delete(_, _) | :select(_, _) => scene.open_name() == name
    :create(subject, _) | :remove(subject) => subject == name
    :rename(from, to) => from == name or to == name
    :open(_) => false
  }
}

// Every other file keeps its name, text and selection, and no other appears.
pub proof fn other_files_are_left_alone(scene: Scene, deed: Deed, name: Text) {
  require scene.is_valid(), scene.accepts(deed), not is_about(scene, deed, name)
  claim scene.after(deed).file(name) == scene.file(name)

  prove scene.after(deed).backdrop.slot_of(name) == scene.backdrop.slot_of(name) by { cases deed }
}

pub proof fn the_document_is_the_open_file(scene: Scene) {
  require scene.is_valid()
  claim if scene.open_name() is some(name) {
    scene.file(name) == (Sheet { text: scene.text, span: scene.span() })
  } else {
    scene.text.size == 0 and scene.span() == (Span {})
  }
}

// An edit is to the open file just what document.stet says that it is to a lone text.
pub proof fn editing_changes_the_document(scene: Scene, action: Action, selection: Selection) {
  spec after = scene.after(deed_of(action))

  require action.is_edit(), scene.has_open()

  claim scene.accepts(deed_of(action)) == fits(scene.text, action)
  claim if fits(scene.text, action) {
    after.text == edited(scene.text, action)
      and is_left_by(selection, action) == (after.span() == span_of(selection))
  }
}

pub proof fn creating_needs_a_free_name_and_room(scene: Scene, name: Text, text: Text) {
  spec count = scene.backdrop.names.count(each => each != "")

  require scene.is_valid()

  claim count <= 1000
  claim scene.accepts(:create(name, text.bytes))
    == (1 <= name.size <= 255 and scene.file(name) is none and count < 1000)

  usable = scene.backdrop.names[1..]
  prove count == usable.count(each => each != "")
}

pub proof fn creating_adds_a_closed_file(scene: Scene, name: Text, text: List<u8>) {
  spec after = scene.after(:create(name, text))

  require scene.is_valid(), scene.accepts(:create(name, text))

  claim after.file(name) == (Sheet { text, span: Span {} })
  claim after.open_name() == scene.open_name()
}

pub proof fn opening_opens_that_file(scene: Scene, name: Text) {
  require scene.is_valid(), scene.accepts(:open(name))
  claim scene.after(:open(name)).open_name() == name
}

pub proof fn renaming_keeps_the_file(scene: Scene, from: Text, to: Text) {
  spec after = scene.after(:rename(from, to))

  require scene.is_valid(), scene.accepts(:rename(from, to))

  claim after.file(to) == scene.file(from)
  claim from == to or after.file(from) is none
  claim after.open_name() == if scene.open_name() == from { some(to) } else { scene.open_name() }
}

pub proof fn removing_frees_the_name(scene: Scene, name: Text) {
  spec after = scene.after(:remove(name))

  require scene.is_valid(), scene.accepts(:remove(name))

  claim after.file(name) is none
  claim after.open_name() == if scene.open_name() == name { none } else { scene.open_name() }
}

// Whether a deed does the same in two scenes, as far as their open files go.
pub spec fn can_share(ours: Scene, theirs: Scene, deed: Deed) -> Bool {
  ours.open_name() == theirs.open_name()
    or deed is :open(_)
    or (deed is :remove(name) and ours.open_name() is none and theirs.open_name() == name)
}

// A deed goes by names and positions, whatever slots and selections the files have.
pub proof fn same_deed_keeps_files_alike(ours: Scene, theirs: Scene, deed: Deed) {
  require ours.is_valid(), theirs.is_valid(), ours.accepts(deed), theirs.accepts(deed)
  require ours.has_texts_of(theirs), can_share(ours, theirs, deed)
  claim ours.after(deed).has_texts_of(theirs.after(deed))
  claim ours.after(deed).open_name() == theirs.after(deed).open_name()

  prove every name: Text {
    ours.after(deed).file(name)?.text == theirs.after(deed).file(name)?.text
  } by {
    text_follows_from_texts(ours, deed, name)
    text_follows_from_texts(theirs, deed, name)
  }
}

proof fn text_follows_from_texts(scene: Scene, deed: Deed, name: Text) {
  spec after = scene.after(deed).file(name)?.text

  require scene.is_valid(), scene.accepts(deed)

  claim if is_about(scene, deed, name) {
    match deed {
      :create(_, text) => after == text
      :rename(from, to) => if name == to { after == scene.file(from)?.text } else { after is none }
      :remove(_) => after is none
      else => scene.file(name)?.text == scene.text and after == scene.after(deed).text
    }
  } else {
    after == scene.file(name)?.text
  }

  if not is_about(scene, deed, name) { other_files_are_left_alone(scene, deed, name) }
}
