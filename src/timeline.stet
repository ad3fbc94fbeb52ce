// The lines of --trace, which show what the kernel did and when.
import ./code { Action, Code }
import ./job { Event }
import ./script { Script, TestId }
import ./units { LongTime, Unit, format_time, page_bytes }

pub fn line(script: Script, now: LongTime, id: TestId, event: Event) -> Text {
  seconds = now / 1_000_000
  microseconds = Int(now - seconds * 1_000_000)
  "{seconds}.{microseconds.zero_pad(6)} {script.name_of(id)}: {describe_event(script.code, event)}"
}

fn describe_event(code: Code, event: Event) -> Text {
  match event {
    :started => "started"
    :queued(cores) => "needs {cores.with_noun("core", "cores")}"
    :granted(cores) => "gets {cores.with_noun("core", "cores")}"
    :holds(cores) => "now has {cores.with_noun("core", "cores")}"
    :called(call) => "process {call.pid} {describe_action(code, call.action)}"
    :frozen(breach) => "frozen by the {breach.limit_name()} limit"
    :reaped(pid) => "process {pid} is removed"
    :gone => "gone"
  }
}

// An action is reported once it's paid for, and before the kernel allows or refuses it.
fn describe_action(code: Code, action: Action) -> Text {
  match action {
    :compute(time) => "has computed for {format_time(time)}"
    :sleep(time) => "sleeps for {format_time(time)}"
    :allocate(pages) => "asks to allocate {Unit.bytes.format(pages * page_bytes)}"
    :free => "frees its memory"
    :print(bytes) => "asks to print {Unit.bytes.format(bytes)}"
    :spawn(program) => "asks to spawn {code.programs[program].name}"
    :wait => "waits for its children"
    :exit => "exits"
  }
}
