// This folder is the packer that wrote the format PHO2, as it was before it was tuned. It's the
// plain version that the package is compared with, and it writes the old recordings that have to
// open. Don't change it, or share its code with the package.

import crc
import photons { Click }
import ./block

pub fn pack(clicks: [Click]) -> List<u8> {
  var out = List<u8>()
  for number, body in clicks.chunks(block.max_clicks).map(block.encode) + [List<u8>()] {
    start = out.size
    out.extend("PHO2")
    out.put_le64(u64(number))
    out.put_le32(u32(body.size))
    out.put_le32(crc.crc32c(0, body))
    out.put_le32(crc.crc32c(0, out[start..]))
    out.extend(body)
  }

  out
}
