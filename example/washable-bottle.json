{
  "name": "Water bottle, 1.5 L",
  "parts": [
    {"name": "bottle", "role": "body", "material": "PET", "grams": 28, "size_mm": 90, "surface_cm2": 850},
    {"name": "cap", "role": "cap", "material": "PP", "grams": 2.2, "size_mm": 30, "surface_cm2": 20},
    {"name": "label", "role": "label", "material": "paper", "grams": 1.1, "size_mm": 60, "surface_cm2": 170, "covers": "bottle"},
    {"name": "glue", "role": "glue", "material": "wash-off glue", "grams": 0.1, "size_mm": 10, "surface_cm2": 0}
  ],
  "attachments": [
    {"part": "cap", "to": "bottle", "method": "screw thread"},
    {"part": "label", "to": "glue", "method": "bond"},
    {"part": "glue", "to": "bottle", "method": "bond"}
  ]
}
