// Splits a file into lines, whichever system or editor wrote it.

const byte_order_mark: [u8] = [0xef, 0xbb, 0xbf]

// A line ends with LF, CR LF or CR.
pub fn lines(file: [u8]) -> List<[u8]> {
  (file.strip_prefix(byte_order_mark) else file).lines().flat_map(line => line.split('\r').list())
}
