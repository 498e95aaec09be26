{
  "name": "Yoghurt drink, 330 mL",
  "parts": [
    {"name": "bottle", "role": "body", "material": "PET", "grams": 18, "size_mm": 60, "surface_cm2": 300},
    {"name": "cap", "role": "cap", "material": "PP", "grams": 2.5, "size_mm": 38, "surface_cm2": 25},
    {"name": "sleeve", "role": "label", "material": "PVC", "grams": 1.5, "size_mm": 60, "surface_cm2": 260, "covers": "bottle"}
  ],
  "attachments": [
    {"part": "cap", "to": "bottle", "method": "screw thread"},
    {"part": "sleeve", "to": "bottle", "method": "shrink fit"}
  ]
}
