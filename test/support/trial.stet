// Times one run of a script, and names that run if it's too slow or its result is wrong.

pub data TooSlow { name: Text }
pub data WrongResult { name: Text }

pub type Trial { name: Text, time_limit: Duration?, started: MonotonicTime }

pub fn Trial.new(name: Str, time_limit: Duration?) -> Trial {
  Trial { name, time_limit, started: Clock.monotonic() }
}

pub fn Trial.check_time(self) {
  if @time_limit is some(limit) and Clock.monotonic() - @started > limit {
    fail TooSlow { name: @name }
  }
}

pub fn Trial.check_result(self, is_right: Bool) {
  if not is_right { fail WrongResult { name: @name } }
}

// Prints the time so far, which has to be within the limit.
pub fn Trial.report(self) {
  Console.print("{@name}: {Clock.monotonic() - @started}")
  @check_time()
}
