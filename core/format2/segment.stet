// A segment's stream in format 2. Each sort of thing has a stream of its own inside it, so that a
// tight loop can read many at once.
//
//   varint  how many bytes it adds to the history
//   varint  the time that its first pause counts from, zigzag encoded
//   varint  the sizes of the next three, one after another
//   bytes   the history, as words.stet codes it
//   bytes   the pauses, as pauses.stet does
//   bytes   the digits of the checkpoint and the steps, as steps.stet does
//   bytes   their symbols
import leb128
import ../block { Block }
import ../document { Document }
import ../event { Event, Unplayable }
import ../tape { Tape }
import ./pauses { PauseReader }
import ./pieces { Piece, plan }
import ./repeats { Index }
import ./steps { StepReader, StepWriter }
import ./symbols { SymbolReader }
import ./words { WordReader, WordWriter, empty_text }

pub type SegmentWriter { history: List<u8>, index: Index, words: WordWriter, pub steps: StepWriter }

// Starts a segment with a checkpoint of the document.
pub fn SegmentWriter.new(document: Document, start_time: Int, latest_time: Int) -> SegmentWriter {
  var history = empty_text(), index = Index(), words = WordWriter(), pieces = List<Piece>()
  plan(edit index, edit history, document.text(), 0, edit pieces)
  words.catch_up(history)
  steps = StepWriter(pieces, document.selection, start_time, latest_time)
  SegmentWriter { history, index, words, steps }
}

// Adds any event that fits the document, which the caller then has to apply.
pub inline fn SegmentWriter.add(edit self, document: Document, event: Event) {
  @steps.add(edit @history, edit @index, document, event)
  @words.catch_up(@history)
}

// Returns a stream of the events so far. More can be added afterward.
pub fn SegmentWriter.preview(self) -> List<u8> {
  var steps = copy @steps, more = List<u8>()
  steps.end_block(edit more)
  stream_of(@history.size - 1 + more.size, @words.preview(@history, more).bytes(), steps)
}

// Returns the stream, and starts the next segment.
pub fn SegmentWriter.finish(edit self, document: Document) -> List<u8> {
  @steps.end_block(edit @history)
  text = @words.finish(edit @history)
  stream = stream_of(@history.size - 1, text, @steps)
  self = SegmentWriter(document, @steps.last_time, @steps.latest_time)
  stream
}

fn stream_of(text_size: Size, text: [u8], steps: StepWriter) -> List<u8> {
  (pauses, digits) = (steps.pauses.bytes(), steps.channel.digit_bytes())
  var header = List<u8>()
  leb128.put(edit header, u64(text_size))
  leb128.put_zigzag(edit header, steps.start_time)
  for size in [text.size, pauses.size, digits.size] { leb128.put(edit header, u64(size)) }
  concat([header, text, pauses, digits, steps.channel.symbol_bytes()])
}

data Parts {
  text_size: Size,
  start_time: Int,
  text: [u8],
  pauses: [u8],
  digits: [u8],
  symbols: [u8],
}

fn parts_of(stream: [u8]) -> Parts? {
  var at = 0
  text_size = try read_size(stream, edit at)
  start_time = leb128.from_zigzag(try leb128.read(stream, edit at))
  first = try read_size(stream, edit at)
  second = first + try read_size(stream, edit at)
  third = second + try read_size(stream, edit at)
  body = stream[at..]
  if third > body.size { return none }
  Parts {
    text_size,
    start_time,
    text: body[..first],
    pauses: body[first..second],
    digits: body[second..third],
    symbols: body[third..],
  }
}

fn read_size(stream: [u8], edit at: Int) -> Size? { Size.of(try leb128.read(stream, edit at)) }

pub type SegmentReader {
  words: WordReader,
  steps: StepReader,
  pauses: PauseReader,
  start_time: Int?,
}

// Returns the document at the segment's checkpoint too.
pub fn open(stream: [u8], max_size: Size) -> (SegmentReader, Document) fails Unplayable {
  parts = parts_of(stream) else fail :damaged
  var words = WordReader()
  if not words.read(parts.text, parts.text_size) { fail :damaged }
  var steps =
    StepReader(SymbolReader(parts.symbols, parts.digits), words.padded, 1, words.size, max_size)
  checkpoint = steps.read_checkpoint(words.padded, Document(""))
  (
    SegmentReader { words, steps, pauses: PauseReader(parts.pauses), start_time: parts.start_time },
    checkpoint,
  )
}

// Decodes up to `limit` events into an empty block. If it fails, the block has those before that.
pub fn SegmentReader.read_block(edit self, edit tape: Tape, edit block: Block, limit: Int)
    fails Unplayable {
  var failure: Unplayable? = none
  @steps.read_block(edit tape, edit block, limit, @words.padded) catch reason { failure = reason }
  @pauses.read(edit block) catch reason {
    block.count = 0
    fail reason
  }

  if @start_time.take() is some(time) { block.pauses[0] +%= u64.wrap(time -% tape.last_time) }
  if failure is some(reason) { fail reason }
}
