// The loop that carries bytes between the terminal and the editor.
import sockets { SignalQueue }
import system
import tasks
import unix
import ./dialect { Dialect }
import ./editor { Editor }
import ./keyboard { Settings }
import ./output { Interrupted, Output }
import ./screen { Dimension }
import ./session { Session }
import ./widths { MarkWidth }

const read_size = 4 << 10

// Beyond this, the rest of a paste waits in the terminal until the editor has caught up.
const max_unsent_bytes = 64 << 10

// When the relay has to end first, the editor gets this long to read the last syllable, and then
// this long to write its recovery file.
const time_to_read = 200ms
const time_to_save = 10s

// A terminal that takes longer to say where its cursor is counts as one that can't.
const time_to_answer = 1s

type Relay { editor: Editor, session: Session, output: Output, last_typed: MonotonicTime }

// Runs the editor to its end, and returns its exit code. `own_copy` starts the editor's leader.
pub fn run(own_copy: Command, settings: Settings, mark_width: MarkWidth) -> u8 {
  // The editor is sent nothing but what the session has just made of the keys.
  claim before Editor.queue(_, bytes) {
    (last Session.type_bytes returned typed and typed == bytes)
      or (last Session.time_out returned flushed and flushed == bytes)
      or (last Session.finish returned finished and finished == bytes)
  }

  (exit_code, received) = sockets.until_signal(
    [:term, :hup, :int, :quit],
    time_to_save + 5s,
    () => {
      sockets.receive_signals([:winch, :cont], signals => {
        (columns, rows) = terminal_size()
        var relay = Relay {
          editor: Editor.start(own_copy, columns, rows),
          session: Session(
            settings,
            columns,
            rows,
            Dialect.named(Env.get("TERM") else ""),
            mark_width,
          ),
          output: Output(),
          last_typed: Clock.monotonic(),
        }

        code = relay.carry(signals) catch Interrupted(_) {
          relay.hang_up()
          unix.SignalKind.hup.exit_code()
        }

        // The runtime restores the terminal's modes.
        relay.output.show_if_possible(relay.session.leave())
        code
      })
    },
  )

  if received is some(signal) { Signals.exit_with_signal(signal) }
  exit_code
}

fn terminal_size() -> (Dimension, Dimension) {
  if Terminal.size(:output) is :ok(columns, rows)
      and (Dimension.of(columns), Dimension.of(rows)) is (some(width), some(height)) {
    return (width, height)
  }

  (80, 24)  // A serial line, say, has no size of its own.
}

fn Relay.carry(edit self, signals: SignalQueue) -> u8 {
  @take_terminal()
  loop {
    is_reading = @editor.unsent.bytes.size < max_unsent_bytes
    time_left = @time_left()
    (_, keys, signal, status) = tasks.race(
      () => @editor.wait_for_terminal(),
      () => if is_reading { read_keys(time_left) } else { idle() },
      () => signals.next(),
      () => @editor.wait_for_status(),
    )

    if status is :ended(code) {
      @show_the_rest()
      return code
    }

    if is_reading { @type_keys(keys) }
    if tasks.is_canceled() { fail Interrupted {} }
    if signal is some(:cont) { @take_terminal() }
    if signal is some(:winch) { @follow_size() }
    if status is :stopped {
      if has_shell() { @suspend() } else { @editor.signal(:cont) }
    }

    @output.show(@exchange())
  }
}

fn Relay.type_keys(edit self, keys: Keys) {
  // Keys that were read go to the session, and what it makes of them is queued once.
  claim if keys is :bytes(bytes) { Session.type_bytes(_, bytes, _) called }
  claim after read_keys returned late {
    if late is :bytes(bytes) { Session.type_bytes(_, bytes, _) called }
  }

  claim after Session.type_bytes returned sent { Editor.queue(_, sent) called }
  claim after Session.time_out returned sent { Editor.queue(_, sent) called }
  claim Editor.queue.calls.size <= 1

  // Bytes may have come while the relay was busy, so it looks again before it gives up on them.
  is_due = @time_left() <= 0s
  match if is_due and keys is :quiet { read_keys(1ms) } else { keys } {
    :bytes(bytes) => {
      @last_typed = Clock.monotonic()
      @editor.queue(@session.type_bytes(bytes, @editor.signal_keys()))
    }
    :quiet => if is_due { @editor.queue(@session.time_out(@editor.signal_keys())) }
    :lost => fail Interrupted {}
  }
}

// Writes to the editor and reads from it, and returns the bytes for the terminal.
fn Relay.exchange(edit self) -> List<u8> {
  // All that's read from the editor goes to the session, and what it makes of that is returned.
  claim Editor.send called
  claim after Editor.read returned printed { Session.draw(_, printed) returned result }

  @editor.send()
  @editor.follow_pause()
  @session.draw(@editor.read())
}

// Sets the terminal up, at the start and whenever a shell has had it in the meantime.
fn Relay.take_terminal(edit self) {
  if Terminal.set_input_mode(:raw) is :failed(_) { fail Interrupted {} }
  @output.show(@session.enter())
  @follow_size()
}

fn Relay.follow_size(edit self) {
  // The copy of the screen has the new size, and the preview is off, before the editor can redraw.
  claim before Editor.resize(_, width, height) {
    last Session.resize(_, width, height) returned bytes and last Output.show(_, bytes) returned _
  }

  claim if succeeds { Editor.resize called }

  @ask_terminal()
  (columns, rows) = terminal_size()
  @output.show(@session.resize(columns, rows))
  @editor.resize(columns, rows)
}

// The editor's output waits meanwhile, since it would move the cursor.
fn Relay.ask_terminal(edit self) {
  (columns, rows) = terminal_size()
  @output.show(@session.ask(columns, rows))
  deadline = Clock.monotonic() + time_to_answer
  while @session.awaits_answer() and @editor.unsent.bytes.size < max_unsent_bytes {
    wait = deadline - Clock.monotonic()
    if wait <= 0s { return }
    @type_keys(read_keys(min(wait, @time_left())))
    if tasks.is_canceled() { fail Interrupted {} }
  }
}

// Whether there's a shell to go back to. One gives each of its jobs a process group, while a
// terminal's first program, as under `ssh -t`, keeps the group that began the session.
fn has_shell() -> Bool {
  identity = Process.identity()
  identity.process_group != identity.session
}

// The editor has stopped, as most do at Ctrl-Z, so the relay stops too until the shell's `fg`.
// If the system won't stop the relay after all, both carry on.
fn Relay.suspend(edit self) {
  // The shell gets neither the preview nor bracketed paste.
  claim before Terminal.set_input_mode(mode) {
    if mode is :stopped {
      last Session.leave returned bytes and last Output.show(_, bytes) returned _
    }
  }

  // What the editor printed as it stopped comes before the shell's prompt.
  claim before Session.leave(_) { Relay.show_the_rest called }

  // The editor doesn't go on until pastes are marked again.
  claim before Editor.signal(_, _) {
    any Session.enter returned bytes { Output.show(_, bytes) returned _ }
  }

  @show_the_rest()
  @output.show(@session.leave())
  _ = Terminal.set_input_mode(:stopped)

  // After `kill %1` the relay runs in the background, where taking the terminal would stop it
  // again.
  if tasks.sleep(10ms) is not :woke { fail Interrupted {} }
  @take_terminal()
  @editor.signal(:cont)
}

// Ends the editor as a closed terminal does, once it has had the unfinished syllable.
fn Relay.hang_up(edit self) {
  claim before Editor.signal(_, _) {
    any Session.finish returned bytes { Editor.queue(_, bytes) called }
  }

  @output.hurry()
  @editor.queue(@session.finish())
  @editor.signal(:cont)
  if @ends_within(time_to_read) { return }
  @editor.signal(:hup)
  if @ends_within(time_to_save) { return }
  @editor.signal(:kill)
  _ = @ends_within(time_to_read)  // so that its leader collects it
}

// Keeps the editor going, with no more keys, and returns whether it ended in time.
fn Relay.ends_within(edit self, time: Duration) -> Bool {
  tasks.uncanceled(time, () => {
    while not tasks.is_canceled() {
      @output.show_if_possible(@exchange())
      (_, status) = tasks.race(() => @editor.wait_for_terminal(), () => @editor.wait_for_status())
      if status is :stopped { @editor.signal(:cont) }  // It can't save while it's stopped.
      if status is :ended(_) {
        @show_the_rest()
        return true
      }
    }

    false
  })
}

// Returns the time until an unfinished escape sequence has to be passed on as it is.
fn Relay.time_left(self) -> Duration {
  patience = @session.patience() else return forever
  max(@last_typed + patience - Clock.monotonic(), 0s)
}

// Shows what the editor printed last. A process that it left behind may go on printing for ever, so
// this reads no more than a pseudo-terminal can hold.
fn Relay.show_the_rest(edit self) {
  var room = 128 << 10
  while room > 0 {
    printed = @editor.read()
    if printed.is_empty() { return }
    @output.show_if_possible(@session.draw(printed))
    room -= printed.size
  }
}

type Keys = bytes(List<u8>) | quiet | lost

fn read_keys(wait: Duration) -> Keys {
  match tasks.limit_waits(wait, () => Stdin.read(read_size)) {
    :ok(bytes) => :bytes(bytes)
    :timed_out | :canceled => :quiet
    :closed | :failed(_) | :malformed => :lost
  }
}

fn idle() -> Keys {
  _ = tasks.sleep(forever)
  :quiet
}
