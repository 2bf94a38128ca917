// The registers of a board of noise sources. A program provides this port to the driver.

pub module

// The bit of a control register that powers the source. Clearing and setting it is a restart.
pub const power_bit: u32 = 1

// The bit of a status register that says that the data register holds new samples.
pub const ready_bit: u32 = 1

// Sources are numbered from 0. They're all sampled by one clock, which is what lets the driver
// tell that one follows another.
pub port Board {
  source_count() -> Size

  write_control(source: Size, value: u32)

  // Latches the next 64 samples of every running source into its data register.
  capture()

  read_status(source: Size) -> u32

  // The earliest sample is in bit 0. Reading clears the ready bit, and without that bit the value
  // is stale.
  read_data(source: Size) -> u64
}
