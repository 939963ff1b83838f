// XORs pieces together. Pieces are scattered over far more memory than the caches hold, so what
// matters is how many loads are in flight: several pieces are read side by side, and each is
// prefetched well ahead.
import ./mixing { byte_at }

const line_size = 64

// Shorter pieces leave nothing to prefetch, and are mostly the odd bytes after their last line.
const shortest_stream = 4 * line_size

// Any more would run out of registers.
const most_at_once = 4

// Overwrites out with the XOR of the pieces. Bytes past a piece's end count as zeros, and those
// past the end of out are left out. `upcoming` is what the next call will read, and is only
// prefetched.
pub fn combine(edit out: [u8], pieces: [[u8]], upcoming: [[u8]]) {
  claim every at, byte in out { byte == xor_at(pieces, at) }

  if out.size < shortest_stream or pieces.is_empty() or pieces.any(piece => piece.size < out.size) {
    return combine_in_turn(edit out, pieces)
  }

  var done = 0
  while done < pieces.size {
    invariant done == 0
      or every at, byte in out { byte == xor_at(pieces[..min(done, pieces.size)], at) }

    rest = pieces[done..]
    next = if rest.size > most_at_once { rest[most_at_once..] } else { upcoming }
    ahead = next.first_items(most_at_once)
    match rest.size {
      1 => stream<1>(edit out, done > 0, rest, ahead)
      2 => stream<2>(edit out, done > 0, rest, ahead)
      3 => stream<3>(edit out, done > 0, rest, ahead)
      else => stream<most_at_once>(edit out, done > 0, rest, ahead)
    }

    proof few_more(pieces, done, min(rest.size, most_at_once))
    done += most_at_once
  }
}

// XORs a piece into as many bytes.
pub simd fn add_into(edit out: [u8], piece: [u8]) {
  require piece.size == out.size
  claim every at, byte in out { byte == (old out)[at] ^ piece[at] }

  for at in 0..out.size { out[at] ^= piece[at] }
}

pub spec fn xor_at(pieces: [[u8]], at: Int) -> u8 {
  last = pieces.last() else return 0
  xor_at(pieces[..pieces.size - 1], at) ^ byte_at(last, at)
}

// The XOR of the bytes at one position in the first few pieces.
spec fn xor_of_few(pieces: [[u8]], count: Int, at: Int) -> u8 {
  (if count > 0 { byte_at(pieces[0], at) } else { u8(0) })
    ^ (if count > 1 { byte_at(pieces[1], at) } else { u8(0) })
    ^ (if count > 2 { byte_at(pieces[2], at) } else { u8(0) })
    ^ (if count > 3 { byte_at(pieces[3], at) } else { u8(0) })
}

// Past the end of every piece, their XOR is zeros.
pub proof fn ends_with_longest(pieces: [[u8]], end: Int) {
  require every piece in pieces { piece.size <= end }
  claim every at: Int { at < end or xor_at(pieces, at) == 0 }

  if pieces.size > 0 { ends_with_longest(pieces[..pieces.size - 1], end) }
}

proof fn few_more(pieces: [[u8]], done: Size, count: Size) {
  require count <= most_at_once, done + count <= pieces.size
  claim every at: Int {
    xor_at(pieces[..done + count], at)
      == xor_at(pieces[..done], at) ^ xor_of_few(pieces[done..], count, at)
  }

  if count > 0 { few_more(pieces, done, count - 1) }
}

simd fn combine_in_turn(edit out: [u8], pieces: [[u8]]) {
  claim every at, byte in out { byte == xor_at(pieces, at) }

  out.fill(0)
  for done, piece in pieces {
    invariant every at, byte in out { byte == xor_at(pieces[..done], at) }

    for at in 0..min(out.size, piece.size) { out[at] ^= piece[at] }
  }
}

// Writes the XOR of the first n pieces to out, or with is_added, XORs it into what's there. Near
// their end, it prefetches the start of those that come next.
simd fn stream<n>(edit out: [u8], is_added: Bool, pieces: [[u8]], next: [[u8]]) {
  require n <= pieces.size
  claim is_mixed(out, old out, is_added, pieces, n, out.size)

  var sources = [pieces[0]; n], at: Size = 0
  for k in 0..n { sources[k] = pieces[k][..out.size] }

  // The fewer the pieces, the further ahead it has to look to keep memory busy.
  distance = if n == 1 { 3072 } else if n == 2 { 2048 } else { 1024 }
  while at + distance + line_size <= out.size {
    invariant is_mixed(out, old out, is_added, pieces, n, at)

    for k in 0..n { sources[k].prefetch(at + distance) }
    mix_line(edit out, is_added, sources, at)
    at += line_size
  }

  turn = at
  while at + line_size <= out.size {
    invariant is_mixed(out, old out, is_added, pieces, n, at)

    for piece in next { piece.prefetch(at - turn) }
    mix_line(edit out, is_added, sources, at)
    at += line_size
  }

  for last in at..out.size {
    var byte = if is_added { out[last] } else { 0 }
    for k in 0..n {
      invariant byte == (if is_added { out[last] } else { u8(0) }) ^ xor_of_few(pieces, k, last)

      byte ^= sources[k][last]
    }

    out[last] = byte
  }
}

// Whether stream has dealt with the bytes before end, and has left the rest as they were.
spec fn is_mixed(
  out: [u8],
  before: [u8],
  is_added: Bool,
  pieces: [[u8]],
  count: Int,
  end: Int,
) -> Bool {
  out.size == before.size and every at, byte in out {
    kept = if is_added { before[at] } else { u8(0) }
    byte == if at < end { kept ^ xor_of_few(pieces, count, at) } else { before[at] }
  }
}

inline fn mix_line<n>(edit out: [u8], is_added: Bool, sources: [[u8]; n], at: Size) {
  claim every i, byte in out {
    kept = if is_added { (old out)[i] } else { u8(0) }
    byte == if at <= i < at + line_size { kept ^ xor_of_few(sources, n, i) } else { (old out)[i] }
  }

  var line = [u8(0); line_size]
  for k in 0..n {
    invariant every i, byte in line { byte == xor_of_few(sources, k, at + i) }

    for i in 0..line_size { line[i] ^= sources[k][at + i] }
  }

  if is_added {
    for i in 0..line_size { line[i] ^= out[at + i] }
  }

  for i in 0..line_size { out[at + i] = line[i] }
}
