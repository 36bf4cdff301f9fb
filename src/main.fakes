// A test that says `with main` can run the real main, with the real C code, on a fake disk.

import system { FakeDisk, FakeEnv, FakeLog, FakeStdout }

pub shared type FakeStderr { pub out: List<u8> = [] }

pub FakeStderr is Stderr {
  fn write(edit self, bytes: [u8]) -> Stderr.write {
    @out.extend(bytes)
    :done
  }
}

with Env = FakeEnv.new(),
  Fs, Disk, FileInfo = FakeDisk.new(),
  Stderr = FakeStderr {},
  Log = FakeLog.new(),
  Stdout, Console = FakeStdout.new()

pub fn run_with(arguments: Str) -> u8 {
  Env.arguments = arguments.words().map(word => Text(word))
  main()
}
