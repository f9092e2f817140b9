// A C library that is right about every address but one.
import ./inet { Inet, Version }

// What it does where it should write `victim`.
pub type Fault = writes_nothing | writes_junk | writes_another_address

pub data FaultyInet { victim: Text, fault: Fault }

pub FaultyInet is Inet {
  forward parse

  fn write(self, version: Version, bytes: [u8]) -> Text? {
    text = try Inet.write(version, bytes)
    if text != @victim { return text }
    match @fault {
      :writes_nothing => none
      :writes_junk => "junk"
      :writes_another_address => if version == :v4 { "10.9.9.9" } else { "::9" }
    }
  }
}
