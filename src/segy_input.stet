// Takes SEG-Y from a file or a pipe, one trace at a time.
import io
import ./input { Mistake, mistake }
import ./segy {
  Layout, TraceHeader, XyBytes, file_header_size, further_header_size, trace_header_size,
}
import ./traces { Trace }

// `headers` is all that comes before the first trace.
pub type Reader {
  stream: io.Reader,
  pub readonly headers: List<u8>,
  layout: Layout,
  trace_count: Int = 0,
} where headers.size >= file_header_size

pub fn Reader.open(take stream: io.Reader, xy_bytes: XyBytes) -> Reader {
  var headers = read_exactly(edit stream, file_header_size, "the file's header")
  layout = segy.read_layout(headers, xy_bytes)
  for _ in 0..layout.further_headers {
    headers.append(read_exactly(edit stream, further_header_size, "the file's further headers"))
  }

  Reader { stream, headers, layout }
}

// Returns the next trace with its header's bytes, or none if the input ends between traces.
pub fn Reader.read_trace(edit self) -> (Trace, TraceHeader)? {
  claim if succeeds and result is none { last io.Reader.fill returned 0 }
  claim if succeeds and result is some((_, header)) {
    @stream.position() == (old @stream).position() + 240 + @layout.samples_size(header)
  }

  if @stream.fill(1) == 0 { return none }

  @trace_count += 1
  {
    header = read_exactly(edit @stream, trace_header_size, "the trace's header")
    body = read_exactly(edit @stream, @layout.samples_size(header), "the trace's samples")
    some((@layout.read_trace(header, body, @trace_count), header))
  } catch Mistake(e) {
    fail mistake("trace {@trace_count}: {e.message}")
  }
}

fn read_exactly(edit stream: io.Reader, size: Size, part: Str) -> List<u8> {
  claim if succeeds {
    result.size == size and stream.position() == (old stream).position() + size
  }

  if stream.fill(size) < size { fail mistake("the input is cut off in {part}") }

  bytes = copy stream.buffered()[..size]
  stream.skip(size)
  bytes
}
