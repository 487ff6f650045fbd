import ./signals { Response, add_direct, noise, tolerance, worst_error }

// Noise in every nth sample and the last, with silence between them.
fn clicks(size: Size, n: Size) -> List<F32> {
  var samples = noise(1, size)
  for t in 0..size - 1 {
    if t % n != 0 { samples[t] = 0.0 }
  }

  samples
}

fn noisy_response(seed: Int, size: Size) -> Response {
  Response { left: noise(seed, size), right: noise(seed + 1000, size) }
}

const stretch_blocks = 2

fn filter_of(convolver: Convolver, response: Response) -> Filter {
  var filter = Filter.empty()
  convolver.prepare(edit filter, response.left.size, (ear, from, edit samples) => {
    channel = if ear == 0 { response.left[..] } else { response.right[..] }
    samples.copy_from(channel[from..][..samples.size])
  })

  filter
}

// Returns pairs of left and right samples, for a mix of so many frames.
fn convolved(
  inputs: [List<F32>],
  responses: [Response],
  block: BlockSize,
  frames: Size,
) -> List<F32> {
  longest = responses.map(response => response.left.size).max() else 0
  var convolver = Convolver.new(block, stretch_blocks, longest)
  filters = responses.map(response => filter_of(convolver, response))
  buses = List<List<Tap>>.filled_by(filters.size, filter => [Tap { filter, weight: 1.0 }])
  var mix = List<F32>.filled(2 * frames, 0.0)
  for start in 0..mix.size / 2 by stretch_blocks * block {
    all = List.filled_by(inputs.size * stretch_blocks, n => Input {
      bus: n / stretch_blocks,
      block: n % stretch_blocks,
    })

    convolver.add(all, buses, filters, (n, edit samples) => {
      for t in 0..block {
        samples[t] += inputs[all[n].bus].get(start + all[n].block * block + t) else 0.0
      }
    })

    size = min(stretch_blocks * block, frames - start)
    for b in 0..size.ceil_div(block) {
      for ear in 0..2 {
        rows = convolver.samples_of(b, ear)
        for t in 0..min(block, size - b * block) {
          mix[2 * (start + b * block + t) + ear] = rows[t / 16].re[t % 16]
        }
      }
    }

    convolver.finish(size)
  }

  mix
}

fn expect_direct_convolution(inputs: [List<F32>], responses: [Response], block: BlockSize) {
  var expected = List<F64>()
  for n, response in responses {
    add_direct(edit expected, 0, inputs[n], response.left, response.right)
  }

  mix = convolved(inputs, responses, block, expected.size / 2)
  expect worst_error(mix, expected) <= tolerance(expected)
}

test "the convolver matches direct convolution on each side of a block's and a stretch's end" {
  edge = 1024 * stretch_blocks
  input = clicks(each(1, 1023, 1024, 1025, edge - 1, edge, edge + 1), each(1, 31))
  expect_direct_convolution(
    [input],
    [noisy_response(2, each(1, 1023, 1024, 1025, 2049, edge + 1))],
    1024,
  )
}

test "the convolver matches direct convolution for any number of partitions" {
  expect_direct_convolution(
    [clicks(2500, each(1, 31))],
    [noisy_response(2, 1024 * each(1..=2 * group_parts + 1))],
    1024,
  )
}

type Length = Int where 1 <= it <= 1500
type Burst { delay: u8, size: Length, response_size: Length }
type Bursts = List<Burst> where it.size <= 4

test "bursts between silences, in different responses, add up" (bursts: Bursts, seed: u8) {
  inputs =
    bursts.map(burst => List<F32>.filled(32 * Int(burst.delay), 0.0) + noise(seed, burst.size))
  responses = List.filled_by(bursts.size, n => noisy_response(n, bursts[n].response_size))
  expect_direct_convolution(inputs, responses, 1024)
}

test "the convolver matches direct convolution when a spectrum has several bands" {
  var input = List<F32>.filled(9000, 0.0)
  for t in 0..input.size by 397 { input[t] = 0.5 }
  expect_direct_convolution([input], [noisy_response(3, 9000)], 4096)
}

// Direct convolution of the whole would take minutes, so this checks the frames on each side of a
// block's end, and a few in between.
test "dense noise matches direct convolution at every block size" {
  block = BlockSize(1 << each(10..=16))
  input = noise(4, 2 * block + 7)
  response = noisy_response(5, block + 3)
  frames = input.size + response.left.size - 1
  mix = convolved([input], [response], block, frames)
  var actual = List<F32>(), expected = List<F64>()
  for edge in block / 4..frames by block / 4 {
    for frame in [edge - 101, edge - 1, edge] {
      for ear, channel in [response.left[..], response.right[..]] {
        var sum = 0.0
        for t in max(frame + 1 - channel.size, 0)..min(frame + 1, input.size) {
          sum += F64(input[t]) * F64(channel[frame - t])
        }

        actual.push(mix[2 * frame + ear])
        expected.push(sum)
      }
    }
  }

  expect worst_error(actual, expected) <= tolerance(expected)
}

test block_size_for {
  1, 100                 => 1024
  5120, 5120             => 1024
  5121, 5121             => 2048
  1, 1_000_000           => 4096
  144_000, 144_000       => 32_768
  10_000_000, 10_000_000 => 65_536
}
