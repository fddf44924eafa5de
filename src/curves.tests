import ./sheet { Mistake }

const header = "curve,jan,feb,mar,apr,may,jun,jul,aug,sep,oct,nov,dec\n"
const boat = "boat,0,0,200,600,1400,2000,2200,2000,1100,400,100,0\n"

test "the file's curves are read, and uniform is always there" {
  by_name = read(header + boat)
  expect by_name.keys() == ["uniform", "boat"]
  expect by_name["boat"].weight(3) == 200
  expect by_name["boat"].weight(7) == 2200
}

test "any three months running of the uniform curve weigh a quarter" {
  first = each(0..12)
  expect [0, 1, 2].sum(later => Int(uniform().weights[(first + later) % 12])) == 2500
}

test "weights that are one point off are refused" {
  expect read(header + "low,9999,0,0,0,0,0,0,0,0,0,0,0") fails Mistake {
    line: 2,
    message: "the weights of \"low\" sum to 9999, not 10000",
  }

  expect read(header + "high,10000,0,0,0,0,0,0,0,0,0,0,1") fails Mistake {
    line: 2,
    message: "the weights of \"high\" sum to 10001, not 10000",
  }
}

test "a weight has to be whole basis points" {
  weight = each("-1", "10001", "0.5", "", "x", "99999999999999999999")
  expect read(header + "odd,10000,{weight},1,0,0,0,0,0,0,0,0,0") fails Mistake {
    line: 2,
    message: "the weight for feb isn't a whole number from 0 to 10000",
  }
}

test "a name has one curve" {
  expect read(header + boat + boat) fails Mistake {
    line: 3,
    message: "the curve \"boat\" is listed twice",
  }

  expect read(header + boat.replace("boat", "uniform")) fails Mistake {
    line: 2,
    message: "the curve \"uniform\" is built in",
  }
}
