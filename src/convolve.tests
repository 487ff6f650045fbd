import ./signals { add_direct, noise, tolerance, worst_error }

fn noisy_response(seed: Int, size: Size) -> Response {
  Response { left: noise(seed, size), right: noise(seed + 1000, size) }
}

fn expect_direct_convolution(inputs: [List<F32>], responses: [Response], block: BlockSize) {
  var expected = List<F64>()
  for n, response in responses {
    add_direct(edit expected, 0, inputs[n], response.left, response.right)
  }

  mix = convolve(responses, expected.size / 2, block, (n, from, edit samples) => {
    for t in max(from, 0)..min(from + samples.size, inputs[n].size) {
      samples[t - from] += inputs[n][t]
    }
  })

  expect worst_error(mix, expected) <= tolerance(expected)
}

test "it matches direct convolution on each side of a block's and a stretch's end" {
  edge = 16 * stretch_blocks
  input = noise(1, each(1, 15, 16, 17, edge - 1, edge, edge + 1))
  expect_direct_convolution([input], [noisy_response(2, each(1, 15, 16, 17, 33, edge + 1))], 16)
}

type Length = Int where 1 <= it <= 120
type Burst { delay: u8, size: Length, response_size: Length }
type Bursts = List<Burst> where it.size <= 4

test "bursts between silences, in different responses, add up" (bursts: Bursts, seed: u8) {
  inputs =
    bursts.map(burst => List<F32>.filled(4 * Int(burst.delay), 0.0) + noise(seed, burst.size))
  responses = List.filled_by(bursts.size, n => noisy_response(n, bursts[n].response_size))
  expect_direct_convolution(inputs, responses, 16)
}

test "it matches direct convolution when a spectrum has several tiles" {
  var input = List<F32>.filled(9000, 0.0)
  for t in 0..input.size by 397 { input[t] = 0.5 }
  expect_direct_convolution([input], [noisy_response(3, 9000)], 4096)
}

test block_size_for {
  1          => 256
  4096       => 256
  4097       => 1024
  144_000    => 16_384
  10_000_000 => 65_536
}
