// One slot of an uplink receiver.
const symbols = 14
param antennas in 1..=64
param carriers in 12..=3276 step 12

array received[antennas][symbols][carriers]
array weight[antennas][carriers]
array combined[symbols][carriers]
array channel[symbols][carriers + 1]
array bits[symbols * 6552]

// Combine the antennas.
sum combined
reorder f, s, a
parallel f
parallel a
for a in 0..antennas {
  for s in 0..symbols {
    for f in 0..carriers {
      combined[s][f] += conj(weight[a][f]) * received[a][s][f]
    }
  }
}

// Smooth the channel estimate from one symbol to the next.
swap s, f
parallel f
for s in 1..symbols {
  for f in 0..carriers {
    channel[s][f] = 0.5 * (channel[s - 1][f] + channel[s - 1][f + 1])
  }
}

// Equalize, and write two soft bits for each carrier to a flat buffer.
parallel s
parallel f
for s in 0..symbols {
  for f in 0..carriers {
    scalar equalized
    equalized = combined[s][f] / channel[s][f]
    bits[6552 * s + 2 * f] = real(equalized)
    bits[6552 * s + 2 * f + 1] = imag(equalized)
  }
}
