expect read_fragment("") == :nothing and read_fragment("logbooks") == :nothing
expect read_fragment("logbook") == :logbook and read_fragment("logbook=7") == :kept_ribbon(7)
expect read_fragment("challenge=a=b") == :challenge("a=b")
expect read_fragment("challenge") == :challenge("")

test "a ribbon's address with no canyon's number in it is the logbook's" {
  expect read_fragment(each("logbook=", "logbook=deep", "logbook=0", "logbook=100000")) == :logbook
}
