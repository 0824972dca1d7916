// All of this module is in machine.fakes, which Stet only accepts beside a .stet file.
