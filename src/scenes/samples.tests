// The small studies that scenes upload, and their rankings.

// A study's four files, with their headers.
pub data Sample { topology: Text, sources: Text, receivers: Text, candidates: Text }

pub fn Sample.files(self) -> List<(Str, Str)> {
  [
    ("topology", @topology),
    ("sources", @sources),
    ("receivers", @receivers),
    ("candidates", @candidates),
  ]
}

pub fn Sample.plus_links(self, lines: Str) -> Sample {
  Sample { ..self, topology: @topology + lines }
}

pub fn Sample.plus_candidates(self, lines: Str) -> Sample {
  Sample { ..self, candidates: @candidates + lines }
}

// A source on router 1, with receivers on 2 and 3. Router 4 is off to the side.
pub const connected_star = Sample {
  topology: "from,to,cost\n1,2,2\n1,3,3\n1,4,2\n",
  sources: "set,router\ntv,1\n",
  receivers: "set,router\ntv,2\ntv,3\n",
  candidates: "candidate,router\nlibrary,3\nside,4\npair,2\npair,3\n",
}

// It also has a candidate on a router with no links.
pub const star = connected_star.plus_links("9,,\n").plus_candidates("annex,9\n")

pub const star_ranks: List<Text> = [
  "1,pair,reachable,1.0000,5,0",
  "2,side,reachable,3.0000,13,0",
  "3,library,reachable,4.0000,11,0",
  "4,annex,unreachable,,,2",
]

// For a rerun of `star`, in which router 9 has gained links and router 4 has lost its own.
pub const rewiring: List<(Str, Str)> = [
  ("topology", "from,to,cost\n1,2,2\n1,3,3\n1,9,1\n9,2,1\n9,3,2\n4,,\n"),
]

pub const rewired_ranks: List<Text> = [
  "1,annex,reachable,1.0000,5,0",
  "2,pair,reachable,1.0000,5,0",
  "3,library,reachable,3.0000,9,0",
  "4,side,unreachable,,,2",
]

// Routers 1 to 4 make a ring, and 5 hangs off 3.
pub const ring = Sample {
  topology: "from,to,cost\n1,2,1\n2,3,1\n1,4,2\n3,4,2\n3,5,1\n",
  sources: "set,router\ntv,1\n",
  receivers: "set,router\ntv,3\ntv,5\n",
  candidates: "candidate,router\ncore,2\nedge,4\npair,2\npair,4\n",
}

pub const ring_ranks: List<Text> = [
  "1,core,reachable,1.0000,5,0", "2,pair,reachable,1.0000,5,0", "3,edge,reachable,2.0000,9,0",
]
