{
  "materials": {
    "PET": 1.38, "PP": 0.905, "HDPE": 0.95, "PVC": 1.4, "paper": 1.2, "glass": 2.5,
    "steel": 7.85, "aluminium": 2.7, "hot melt": 0.98, "wash-off glue": 1.05
  },
  "roles": {
    "body": ["PET", "HDPE"],
    "cap": ["PP", "HDPE"],
    "label": ["PP", "paper"],
    "glue": ["wash-off glue", "hot melt"],
    "liner": ["HDPE"]
  },
  "methods": {
    "screw thread": [],
    "bond": [],
    "shrink fit": ["perforated shrink fit"],
    "perforated shrink fit": []
  },
  "stages": [
    {
      "name": "bale breaker",
      "breaks": ["perforated shrink fit"],
      "routes": [{"when": {"smaller_than": 50}, "to": "discard"}],
      "otherwise": {"stage": "magnet"}
    },
    {
      "name": "magnet",
      "routes": [{"when": {"contains": ["steel"]}, "to": {"stream": "steel scrap"}}],
      "otherwise": {"stage": "optical sorter"}
    },
    {
      "name": "optical sorter",
      "routes": [
        {"when": {"looks_like": ["PET"]}, "to": {"stage": "PET wash"}},
        {"when": {"looks_like": ["PP", "HDPE"]}, "to": {"stage": "polyolefin wash"}}
      ],
      "otherwise": "discard"
    },
    {
      "name": "PET wash",
      "breaks": ["screw thread", "shrink fit", "perforated shrink fit"],
      "dissolves": ["wash-off glue"],
      "routes": [
        {"when": {"made_of": ["paper"]}, "to": "discard"},
        {"when": {"floats_in": 1}, "to": {"stream": "polyolefin flake"}}
      ],
      "otherwise": {"stream": "PET flake"}
    },
    {
      "name": "polyolefin wash",
      "breaks": ["screw thread", "shrink fit", "perforated shrink fit"],
      "dissolves": ["wash-off glue"],
      "routes": [{"when": {"floats_in": 1}, "to": {"stream": "polyolefin flake"}}],
      "otherwise": "discard"
    },
    {
      "name": "glass crusher",
      "breaks": ["screw thread", "bond", "shrink fit", "perforated shrink fit"],
      "routes": [
        {"when": {"contains": ["steel"]}, "to": {"stream": "steel scrap"}},
        {"when": {"made_of": ["glass"]}, "to": {"stream": "cullet"}}
      ],
      "otherwise": "discard"
    }
  ],
  "streams": {
    "PET flake": {"recovers": ["PET"], "tolerates": {"PP": 3, "HDPE": 3, "hot melt": 0.5}},
    "polyolefin flake": {"recovers": ["PP", "HDPE"], "tolerates": {"hot melt": 1}},
    "steel scrap": {"recovers": ["steel"], "tolerates": {"paper": 5, "PP": 5, "hot melt": 1}},
    "cullet": {"recovers": ["glass"]}
  },
  "districts": [
    {
      "name": "Ñuñoa",
      "population": 250000,
      "services": [
        {"name": "kerbside", "collects": ["PET", "PP", "HDPE", "steel"], "to": {"stage": "bale breaker"}},
        {"name": "bottle bank", "collects": ["glass"], "to": {"stage": "glass crusher"}}
      ]
    },
    {
      "name": "Valdivia",
      "population": 170000,
      "services": [{"name": "punto limpio", "collects": ["PET"], "to": {"stage": "PET wash"}}]
    },
    {
      "name": "Putre",
      "population": 2500,
      "services": [{"name": "bottle bank", "collects": ["glass"], "to": {"stage": "glass crusher"}}]
    }
  ],
  "grades": [
    {"name": "A", "from_percent": 95},
    {"name": "B", "from_percent": 80},
    {"name": "C", "from_percent": 50},
    {"name": "F", "from_percent": 0}
  ],
  "best_grade_if_spoiling": "C"
}
