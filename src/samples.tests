// Registers for other modules' tests to start from.
import system { FakeDisk }

// Here #1 is IR8 × Jaya, whose parents share 1/8, and #2 is IR5 × Taichung Native 1.
pub const collection: [u8] = embed "../examples/collection.json"

pub const two_founders =
  `{"last_number":0,"plants":[{"type":"founder","name":"A"},{"type":"founder","name":"B"}]}`

// Returns a disk that has just this register, as rice.json.
pub fn disk_with(register: [u8]) -> FakeDisk {
  var disk = FakeDisk.new()
  disk.files["rice.json"] = copy register
  disk
}
