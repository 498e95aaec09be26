{
  "name": "Bottle with a lined cap",
  "parts": [
    {"name": "bottle", "role": "body", "material": "PET", "grams": 28, "size_mm": 90, "surface_cm2": 850},
    {"name": "cap", "role": "cap", "material": "PP", "grams": 1.1, "size_mm": 28, "surface_cm2": 20},
    {"name": "liner", "role": "liner", "material": "PVC", "grams": 0.2, "size_mm": 26, "surface_cm2": 0}
  ],
  "attachments": [
    {"part": "cap", "to": "bottle", "method": "screw thread"},
    {"part": "liner", "to": "cap", "method": "bond"}
  ]
}
