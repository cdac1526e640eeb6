// The expected numbers were worked out apart from the library, with floating point.

import ./sample { open_well, span }

const tubing = Pipe { outside: 2.875, inside: 2.441 }
const neat = Cement { sack_yield: 1.15, excess_percent: 0 }

test "a plug in even hole stands higher with the pipe in" {
  expect balance(open_well([]), span(1000, 1200), tubing, neat) == Pumping {
    sacks: 69,
    slurry: 14.13,
    top_pipe_in: 991.99,
    top_pipe_out: 998.63,
    water: 5.74,
    top_up: 0,
  }
}

test "excess cement raises both tops, and so needs less water" {
  cement = Cement { ..neat, excess_percent: 20 }
  expect balance(open_well([]), span(1000, 1200), tubing, cement) == Pumping {
    sacks: 83,
    slurry: 17,
    top_pipe_in: 949.78,
    top_pipe_out: 957.77,
    water: 5.49,
    top_up: 0,
  }
}

test "a washout above a plug takes up the cement that rises into it" {
  expect balance(open_well([(900, 1000, 17)]), span(1000, 1200), tubing, neat) == Pumping {
    sacks: 69,
    slurry: 14.13,
    top_pipe_in: 998.04,
    top_pipe_out: 999.65,
    water: 5.77,
    top_up: 0,
  }
}

test "a washout inside a plug is filled" {
  // 50 ft at twice the diameter holds as much as 200 ft.
  expect balance(open_well([(1050, 1100, 17)]), span(1000, 1200), tubing, neat).sacks == 120
}

test "a plug to the surface needs no water, and is topped up" {
  expect balance(open_well([]), span(0, 100), tubing, neat)
    == Pumping { sacks: 35, slurry: 7.17, top_pipe_in: 0, top_pipe_out: 0, water: 0, top_up: 0.37 }
}

test "a plug just below the surface can overflow with the pipe in" {
  expect balance(open_well([]), span(2, 100), tubing, neat) == Pumping {
    sacks: 34,
    slurry: 6.96,
    top_pipe_in: 0,
    top_pipe_out: 0.77,
    water: 0,
    top_up: 0.17,
  }
}
