// The functions that several files search. This file has no tests of its own.

import boxsearch { Bounds }
import math { pi }
import ./helpers { cube, distance }

pub const rosenbrock_bounds: List<Bounds> = [
  Bounds { low: -2.0, high: 2.3 },
  Bounds { low: -1.0, high: 3.1 },
]

pub fn rosenbrock(point: [F64]) -> F64 {
  (x, y) = (point[0], point[1])
  100.0 * (y - x * x).powi(2) + (1.0 - x).powi(2)
}

pub fn himmelblau(point: [F64]) -> F64 {
  (x, y) = (point[0], point[1])
  (x * x + y - 11.0).powi(2) + (x + y * y - 7.0).powi(2)
}

// This fails before it gets to its bottom.
pub fn bowl_cut_short(point: [F64]) -> F64? {
  if point[0] > 0.6 { return none }
  1.0 + (point[0] - 0.7).powi(2) + (point[1] - 0.4).powi(2)
}

// Standard test functions for global optimization, with their published ranges and lowest values.
pub table Standard | lowest: F64 {
  branin           | 0.397887357729738
  camel            | -1.031628453489877
  goldstein_price  | 3.0
  shubert          | -186.730908831024
  hartman3         | -3.862782147820756
  shekel5          | -10.1531996790582
  hartman6         | -3.322368011415515
}

pub fn Standard.bounds(self) -> List<Bounds> {
  match self {
    :branin => [Bounds { low: -5.0, high: 10.0 }, Bounds { low: 0.0, high: 15.0 }]
    :camel => [Bounds { low: -3.0, high: 3.0 }, Bounds { low: -2.0, high: 2.0 }]
    :goldstein_price => cube(2, -2.0, 2.0)
    :shubert => cube(2, -10.0, 10.0)
    :hartman3 => cube(3, 0.0, 1.0)
    :shekel5 => cube(4, 0.0, 10.0)
    :hartman6 => cube(6, 0.0, 1.0)
  }
}

pub fn Standard.at(self, point: [F64]) -> F64 {
  match self {
    :branin => branin(point[0], point[1])
    :camel => camel(point[0], point[1])
    :goldstein_price => goldstein_price(point[0], point[1])
    :shubert => shubert_factor(point[0]) * shubert_factor(point[1])
    :hartman3 => hartman(point, hartman3_wells)
    :shekel5 => shekel5(point)
    :hartman6 => hartman(point, hartman6_wells)
  }
}

fn branin(x: F64, y: F64) -> F64 {
  valley = y - 5.1 / (4.0 * pi * pi) * x * x + 5.0 / pi * x - 6.0
  valley * valley + 10.0 * (1.0 - 1.0 / (8.0 * pi)) * x.cos() + 10.0
}

fn camel(x: F64, y: F64) -> F64 {
  (4.0 - 2.1 * x * x + x.powi(4) / 3.0) * x * x + x * y + (4.0 * y * y - 4.0) * y * y
}

fn goldstein_price(x: F64, y: F64) -> F64 {
  first = 19.0 - 14.0 * x + 3.0 * x * x - 14.0 * y + 6.0 * x * y + 3.0 * y * y
  second = 18.0 - 32.0 * x + 12.0 * x * x + 48.0 * y - 36.0 * x * y + 27.0 * y * y
  (1.0 + (x + y + 1.0).powi(2) * first) * (30.0 + (2.0 * x - 3.0 * y).powi(2) * second)
}

fn shubert_factor(x: F64) -> F64 {
  [1.0, 2.0, 3.0, 4.0, 5.0].sum(k => k * ((k + 1.0) * x + k).cos())
}

pub const shekel5_wells: List<(List<F64>, F64)> = [
  ([4.0, 4.0, 4.0, 4.0], 0.1),
  ([8.0, 8.0, 8.0, 8.0], 0.2),
  ([1.0, 1.0, 1.0, 1.0], 0.2),
  ([6.0, 6.0, 6.0, 6.0], 0.4),
  ([3.0, 7.0, 3.0, 7.0], 0.4),
]

fn shekel5(point: [F64]) -> F64 {
  -shekel5_wells.sum(((center, width)) => 1.0 / (distance(point, center).powi(2) + width))
}

data Well { depth: F64, scales: List<F64>, center: List<F64> }

const hartman3_wells: List<Well> = [
  Well { depth: 1.0, scales: [3, 10, 30], center: [0.3689, 0.117, 0.2673] },
  Well { depth: 1.2, scales: [0.1, 10, 35], center: [0.4699, 0.4387, 0.747] },
  Well { depth: 3.0, scales: [3, 10, 30], center: [0.1091, 0.8732, 0.5547] },
  Well { depth: 3.2, scales: [0.1, 10, 35], center: [0.03815, 0.5743, 0.8828] },
]

const hartman6_wells: List<Well> = [
  Well {
    depth: 1.0,
    scales: [10, 3, 17, 3.5, 1.7, 8],
    center: [0.1312, 0.1696, 0.5569, 0.0124, 0.8283, 0.5886],
  },
  Well {
    depth: 1.2,
    scales: [0.05, 10, 17, 0.1, 8, 14],
    center: [0.2329, 0.4135, 0.8307, 0.3736, 0.1004, 0.9991],
  },
  Well {
    depth: 3.0,
    scales: [3, 3.5, 1.7, 10, 17, 8],
    center: [0.2348, 0.1451, 0.3522, 0.2883, 0.3047, 0.665],
  },
  Well {
    depth: 3.2,
    scales: [17, 8, 0.05, 10, 0.1, 14],
    center: [0.4047, 0.8828, 0.8732, 0.5743, 0.1091, 0.0381],
  },
]

fn hartman(point: [F64], wells: [Well]) -> F64 {
  -wells.sum(well => {
    var spread = 0.0
    for axis, x in point {
      spread += well.scales[axis] * (x - well.center[axis]).powi(2)
    }

    well.depth * (-spread).exp()
  })
}
