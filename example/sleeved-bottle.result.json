{
  "package": "Yoghurt drink, 330 mL",
  "grams": 22.000,
  "districts": [
    {
      "district": "Ñuñoa",
      "grade": "F",
      "recovered_grams": 0.000,
      "discarded_grams": 22.000,
      "parts": [
        {
          "name": "bottle",
          "material": "PET",
          "grams": 18.000,
          "service": "kerbside",
          "stages": [
            "bale breaker",
            "magnet",
            "optical sorter"
          ],
          "fate": {
            "rejected": "optical sorter"
          }
        },
        {
          "name": "cap",
          "material": "PP",
          "grams": 2.500,
          "service": "kerbside",
          "stages": [
            "bale breaker",
            "magnet",
            "optical sorter"
          ],
          "fate": {
            "rejected": "optical sorter"
          }
        },
        {
          "name": "sleeve",
          "material": "PVC",
          "grams": 1.500,
          "service": "kerbside",
          "stages": [
            "bale breaker",
            "magnet",
            "optical sorter"
          ],
          "fate": {
            "rejected": "optical sorter"
          }
        }
      ],
      "contaminations": [],
      "responsible": [
        {
          "part": "sleeve",
          "fault": {
            "diverts": "optical sorter"
          },
          "lost_parts": [
            "bottle",
            "cap",
            "sleeve"
          ],
          "lost_grams": 22.000
        }
      ]
    },
    {
      "district": "Valdivia",
      "grade": "F",
      "recovered_grams": 0.000,
      "discarded_grams": 22.000,
      "parts": [
        {
          "name": "bottle",
          "material": "PET",
          "grams": 18.000,
          "service": "punto limpio",
          "stages": [
            "PET wash"
          ],
          "fate": {
            "spoiled": "PET flake"
          }
        },
        {
          "name": "cap",
          "material": "PP",
          "grams": 2.500,
          "service": "punto limpio",
          "stages": [
            "PET wash"
          ],
          "fate": {
            "not_collected": "polyolefin flake"
          }
        },
        {
          "name": "sleeve",
          "material": "PVC",
          "grams": 1.500,
          "service": "punto limpio",
          "stages": [
            "PET wash"
          ],
          "fate": {
            "wrong_stream": "PET flake"
          }
        }
      ],
      "contaminations": [
        {
          "stream": "PET flake",
          "material": "PVC",
          "grams": 1.500,
          "stream_grams": 19.500,
          "limit_percent": 0.00
        }
      ],
      "responsible": [
        {
          "part": "sleeve",
          "fault": {
            "contaminates": "PET flake"
          },
          "lost_parts": [
            "bottle"
          ],
          "lost_grams": 18.000
        },
        {
          "part": "cap",
          "fault": "unrecovered",
          "lost_parts": [
            "cap"
          ],
          "lost_grams": 2.500
        },
        {
          "part": "sleeve",
          "fault": "unrecovered",
          "lost_parts": [
            "sleeve"
          ],
          "lost_grams": 1.500
        }
      ]
    },
    {
      "district": "Putre",
      "grade": "F",
      "recovered_grams": 0.000,
      "discarded_grams": 22.000,
      "parts": [
        {
          "name": "bottle",
          "material": "PET",
          "grams": 18.000,
          "stages": [],
          "fate": "left_behind"
        },
        {
          "name": "cap",
          "material": "PP",
          "grams": 2.500,
          "stages": [],
          "fate": "left_behind"
        },
        {
          "name": "sleeve",
          "material": "PVC",
          "grams": 1.500,
          "stages": [],
          "fate": "left_behind"
        }
      ],
      "contaminations": [],
      "responsible": [
        {
          "part": "bottle",
          "fault": "unrecovered",
          "lost_parts": [
            "bottle",
            "cap",
            "sleeve"
          ],
          "lost_grams": 22.000
        }
      ]
    }
  ],
  "substitutions": [
    {
      "change": {
        "method": {
          "part": "sleeve",
          "to": "bottle",
          "instead_of": "shrink fit",
          "method": "perforated shrink fit"
        }
      },
      "raises": [
        {
          "district": "Ñuñoa",
          "from": "F",
          "to": "B",
          "recovered_grams": 20.500
        }
      ],
      "lowers": []
    },
    {
      "change": {
        "material": {
          "part": "sleeve",
          "instead_of": "PVC",
          "material": "PP"
        }
      },
      "raises": [
        {
          "district": "Valdivia",
          "from": "F",
          "to": "B",
          "recovered_grams": 18.000
        }
      ],
      "lowers": []
    },
    {
      "change": {
        "material": {
          "part": "sleeve",
          "instead_of": "PVC",
          "material": "paper"
        }
      },
      "raises": [
        {
          "district": "Valdivia",
          "from": "F",
          "to": "B",
          "recovered_grams": 18.000
        }
      ],
      "lowers": []
    }
  ]
}
