fn words(event: Event) -> Text { describe(event, 0) }

// The examples in main.tests have the other lines.
test words {
  :crashed([0, 2])  => "crashed n1 n3"
  :restarted([1])   => "restarted n2"
  :isolated([0, 1]) => "isolated n1 n2"
  :isolated([])     => "isolated no node"
  :healed           => "the network is whole"
  :loss(20)         => "the network loses 20% of messages"
}

test "a section that's missing isn't shown as a blank one" {
  asked = Request { ticket: 1, number: 1, edits_before: 0, subject: :read(:section("pay")) }
  expect words(:answered(asked, :answer(:text(none)), []))
    == "r1 answered at once: read pay => no such section"
  expect words(:answered(asked, :answer(:text("")), [])) == "r1 answered at once: read pay => \"\""
}
