{
  "package": "Water bottle, 1.5 L",
  "grams": 31.400,
  "districts": [
    {
      "district": "Ñuñoa",
      "grade": "F",
      "recovered_grams": 2.200,
      "discarded_grams": 29.200,
      "parts": [
        {
          "name": "bottle",
          "material": "PET",
          "grams": 28.000,
          "service": "kerbside",
          "stages": [
            "bale breaker",
            "magnet",
            "optical sorter",
            "PET wash"
          ],
          "fate": {
            "spoiled": "PET flake"
          }
        },
        {
          "name": "cap",
          "material": "PP",
          "grams": 2.200,
          "service": "kerbside",
          "stages": [
            "bale breaker",
            "magnet",
            "optical sorter",
            "PET wash"
          ],
          "fate": {
            "recovered": "polyolefin flake"
          }
        },
        {
          "name": "label",
          "material": "paper",
          "grams": 1.100,
          "service": "kerbside",
          "stages": [
            "bale breaker",
            "magnet",
            "optical sorter",
            "PET wash"
          ],
          "fate": {
            "wrong_stream": "PET flake"
          }
        },
        {
          "name": "glue",
          "material": "hot melt",
          "grams": 0.100,
          "service": "kerbside",
          "stages": [
            "bale breaker",
            "magnet",
            "optical sorter",
            "PET wash"
          ],
          "fate": {
            "wrong_stream": "PET flake"
          }
        }
      ],
      "contaminations": [
        {
          "stream": "PET flake",
          "material": "paper",
          "grams": 1.100,
          "stream_grams": 29.200,
          "limit_percent": 0.00
        }
      ],
      "responsible": [
        {
          "part": "label",
          "fault": {
            "contaminates": "PET flake"
          },
          "lost_parts": [
            "bottle"
          ],
          "lost_grams": 28.000
        },
        {
          "part": "glue",
          "fault": {
            "holds_contaminant": "PET flake"
          },
          "lost_parts": [
            "bottle"
          ],
          "lost_grams": 28.000
        },
        {
          "part": "label",
          "fault": "unrecovered",
          "lost_parts": [
            "label"
          ],
          "lost_grams": 1.100
        },
        {
          "part": "glue",
          "fault": "unrecovered",
          "lost_parts": [
            "glue"
          ],
          "lost_grams": 0.100
        }
      ]
    },
    {
      "district": "Valdivia",
      "grade": "F",
      "recovered_grams": 0.000,
      "discarded_grams": 31.400,
      "parts": [
        {
          "name": "bottle",
          "material": "PET",
          "grams": 28.000,
          "service": "punto limpio",
          "stages": [
            "PET wash"
          ],
          "fate": {
            "spoiled": "PET flake"
          }
        },
        {
          "name": "cap",
          "material": "PP",
          "grams": 2.200,
          "service": "punto limpio",
          "stages": [
            "PET wash"
          ],
          "fate": {
            "not_collected": "polyolefin flake"
          }
        },
        {
          "name": "label",
          "material": "paper",
          "grams": 1.100,
          "service": "punto limpio",
          "stages": [
            "PET wash"
          ],
          "fate": {
            "wrong_stream": "PET flake"
          }
        },
        {
          "name": "glue",
          "material": "hot melt",
          "grams": 0.100,
          "service": "punto limpio",
          "stages": [
            "PET wash"
          ],
          "fate": {
            "wrong_stream": "PET flake"
          }
        }
      ],
      "contaminations": [
        {
          "stream": "PET flake",
          "material": "paper",
          "grams": 1.100,
          "stream_grams": 29.200,
          "limit_percent": 0.00
        }
      ],
      "responsible": [
        {
          "part": "label",
          "fault": {
            "contaminates": "PET flake"
          },
          "lost_parts": [
            "bottle"
          ],
          "lost_grams": 28.000
        },
        {
          "part": "glue",
          "fault": {
            "holds_contaminant": "PET flake"
          },
          "lost_parts": [
            "bottle"
          ],
          "lost_grams": 28.000
        },
        {
          "part": "cap",
          "fault": "unrecovered",
          "lost_parts": [
            "cap"
          ],
          "lost_grams": 2.200
        },
        {
          "part": "label",
          "fault": "unrecovered",
          "lost_parts": [
            "label"
          ],
          "lost_grams": 1.100
        },
        {
          "part": "glue",
          "fault": "unrecovered",
          "lost_parts": [
            "glue"
          ],
          "lost_grams": 0.100
        }
      ]
    },
    {
      "district": "Putre",
      "grade": "F",
      "recovered_grams": 0.000,
      "discarded_grams": 31.400,
      "parts": [
        {
          "name": "bottle",
          "material": "PET",
          "grams": 28.000,
          "stages": [],
          "fate": "left_behind"
        },
        {
          "name": "cap",
          "material": "PP",
          "grams": 2.200,
          "stages": [],
          "fate": "left_behind"
        },
        {
          "name": "label",
          "material": "paper",
          "grams": 1.100,
          "stages": [],
          "fate": "left_behind"
        },
        {
          "name": "glue",
          "material": "hot melt",
          "grams": 0.100,
          "stages": [],
          "fate": "left_behind"
        }
      ],
      "contaminations": [],
      "responsible": [
        {
          "part": "bottle",
          "fault": "unrecovered",
          "lost_parts": [
            "bottle",
            "cap",
            "label",
            "glue"
          ],
          "lost_grams": 31.400
        }
      ]
    }
  ],
  "substitutions": [
    {
      "change": {
        "material": {
          "part": "glue",
          "instead_of": "hot melt",
          "material": "wash-off glue"
        }
      },
      "raises": [
        {
          "district": "Ñuñoa",
          "from": "F",
          "to": "A",
          "recovered_grams": 30.200
        },
        {
          "district": "Valdivia",
          "from": "F",
          "to": "B",
          "recovered_grams": 28.000
        }
      ],
      "lowers": []
    }
  ]
}
