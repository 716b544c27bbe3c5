// Takes text from a file or a pipe, one trace at a time.
import io
import ./input { Mistake, mistake }
import ./traces { Trace }

pub type Reader { stream: io.Reader, line_count: Int = 0 }

// Only the input's last line can lack its line feed.
pub data TraceLine { trace: Trace, has_line_feed: Bool }

pub fn Reader.new(take stream: io.Reader) -> Reader { Reader { stream } }

// Returns the trace on the next line that isn't blank, or none if the input ends first.
pub fn Reader.read_trace(edit self) -> TraceLine? {
  {
    while read_line(edit @stream) is some((bytes, has_line_feed)) {
      @line_count += 1
      line = bytes.utf8() else fail mistake("the line isn't UTF-8")
      if not line.is_blank() { return TraceLine { trace: traces.read(line), has_line_feed } }
    }
  } catch Mistake(e) {
    fail e.on_line(@line_count)
  }

  none
}

// Returns the next line, and whether it ended with a line feed, which the library doesn't say.
fn read_line(edit reader: io.Reader) -> (List<u8>, Bool)? {
  start = reader.position()
  bytes = try reader.read_line()

  // The reader drops a byte-order mark, which has three bytes, and an LF or a CR LF.
  dropped = reader.position() - start - bytes.size
  (bytes, dropped != 0 and dropped != 3)
}
