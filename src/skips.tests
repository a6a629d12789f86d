import ./network { Network }

const scattered = """
  antenna a-1 hill 1
  antenna a-2 hill 1
  antenna a-3 hill-top 1
  antenna b a-site-with-a-long-name 1
  antenna c hill 1
  antenna d é 1
  """

fn found_at(sites: [Text]) -> Text {
  roster = Network.parse(scattered).roster
  antennas = antennas_at(roster, sites) catch mistake { return mistake.message }
  antennas.map(id => roster.name_text(id)).join(" ")
}

test found_at {
  []                                => ""
  ["hill"]                          => "a-1 a-2 c"
  ["é", "hill-top", "é"]            => "a-3 d"
  ["a-site-with-a-long-name"]       => "b"
  ["hill", "mill", "Hill", "ridge"] => "the network has no site named mill"
  ["hil"]                           => "the network has no site named hil"
  ["a-1"]                           => "the network has no site named a-1"
}
