// Bulletins that are sent together, by a forecaster who may not stay for the replies.
import server/scenarios { checkpoint, close, set_disk_fault, wait, write_bytes }
import ./helpers { at, flood, publish, token, warnings_in, with_broker }

with scenarios

type BatchLine =
  | bulletin(has_crlf: Bool)
  | ping
  | malformed
  | right_token
  | wrong_token
  | not_a_command
  | subscribe

// A run of bulletins gives the broker time to find that their sender has gone.
data BatchPart { line: BatchLine, follows_bulletins: Bool }

// A scene's network drops whatever is unread when a connection is reset, so these fit in one read.
// test/hang_up.py draws longer ones.
type Batch = List<BatchPart> where it.size <= 8

// Returns the batch's text, and the numbers of the floods that it should put on air.
fn write_batch(lines: [BatchLine]) -> (Text, List<Int>) {
  var text = "", published = List<Int>(), is_logged_in = false, is_over = false
  for number, line in lines {
    text.add(match line {
      :bulletin(has_crlf) => flood(number: number) + if has_crlf { "\r\n" } else { "\n" }
      :ping => "PING\n"
      :malformed => "START flood.watch.1\n"
      :right_token => "LOGIN {token}\n"
      :wrong_token => "LOGIN wrong\n"
      :not_a_command => "HELLO\n"
      :subscribe => "SUBSCRIBE boone\n"
    })

    match line {
      :bulletin(_) if is_logged_in and not is_over => published.push(number)
      :bulletin(_) | :wrong_token | :not_a_command | :subscribe => is_over = true
      :right_token => is_logged_in = true
      :ping | :malformed => {}
    }
  }

  (text, published)
}

fn count_lost_replies(since: scenarios.Checkpoint) -> Int {
  since.log_lines().count(line => line.contains("replies to ann couldn't be delivered"))
}

test "a saved bulletin's reply doesn't wait for the bulletins behind it" {
  with_broker(() => {
    set_disk_fault(:slow(2s))
    batch = List.filled_by(10, i => "{flood(number: i)}\n")
    expect write_bytes("ann", batch.join(""), 3s).bytes() == "OK changed=adams\n"
  })
}

test "a batch does the same whether its sender stays, or hangs up at any point" (
  batch: Batch,
  pings_first: Bool,
  is_last_line_cut: Bool,
  hangs_up_after: u8?,
) {
  var lines: List<BatchLine> = if pings_first { [:ping, :right_token] } else { [:right_token] }
  for part in batch {
    if part.follows_bulletins { lines.grow_by(3, :bulletin(false)) }
    lines.push(part.line)
  }

  (text, published) = write_batch(lines)
  with_broker(() => {
    since = checkpoint()
    set_disk_fault(:slow(100ms), optional: true)
    _ = write_bytes("sender", text + if is_last_line_cut { flood(number: 99) } else { "" }, 0s)
    if hangs_up_after is some(ticks) {
      wait(10ms * Int(ticks))
      close("sender")
    }

    wait(10s)
    expect warnings_in("adams")
      == published.map(number => "adams flood.watch.{number} {at("15:00")}").sorted()
    expect count_lost_replies(since) <= if hangs_up_after is none { 0 } else { 1 }
  })
}

test "a forecaster who stops reading is disconnected, once what it sent has been carried out" {
  with_broker(() => {
    since = checkpoint()
    counties = List.filled_by(6_000, i => "c{i}").join(",")
    publish("START fog.watch.1 {at("11:30")} {at("15:00")} {counties}")

    // Each of these stars gets a reply that names every county.
    set_disk_fault(:slow(1s))
    stars = "CANCEL fog.watch.1 {at("11:00")} *\n".repeat(4)
    longest = "{flood(number: 1).pad_end(64 << 10)}\r\n"
    too_long = "{flood(number: 2).pad_end((64 << 10) + 1)}\n"
    _ = write_bytes("ann", "{stars}{longest}{each("", "{too_long}{flood(number: 3)}\n")}", 0s)
    wait(2m)
    expect warnings_in("adams") == ["adams flood.watch.1 {at("15:00")}"]
    expect count_lost_replies(since) == 1 and write_bytes("ann", "", 1s).is_closed()
  })
}
