fn bite_at(clearance: F64) -> F64 {
  Paddle { stone: :c, rocker: :bow, gait: :ahead, clearance }.bite()
}

// A paddle bites best just above the waterline, less as it's raised or sunk, and not at all in air.
expect [34.0, 0.0, -8.0].map(bite_at) == [1.0, 1.0, 1.0]
expect [54.0, 74.0, 120.0].map(bite_at) == [0.5, 0.0, 0.0]
expect [-48.0, -120.0].map(bite_at) == [0.5, 0.1]
