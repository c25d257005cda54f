{
  "slack_mm": 300,
  "stock_mm": [2000, 3000, 5000, 7000, 10000],
  "trays": [
    {"from": "R11", "to": "R12", "length_mm": 600},
    {"from": "R12", "to": "R13", "length_mm": 600},
    {"from": "R13", "to": "East", "length_mm": 1800},
    {"from": "East", "to": "R23", "length_mm": 1800},
    {"from": "R11", "to": "West", "length_mm": 2400},
    {"from": "West", "to": "R21", "length_mm": 2400},
    {"from": "R21", "to": "R23", "length_mm": 1200},
    {"from": "East", "to": "MDF", "length_mm": 4500}
  ],
  "panels": [
    {
      "name": "R11-PP1", "tray_point": "R11", "drop_mm": 400,
      "ports": ["P1", "P2", "P3", "P4", "P5", "P6", "P7", "P8", "P9", "P10", "P11", "P12",
                "P13", "P14", "P15", "P16", "P17", "P18", "P19", "P20", "P21", "P22", "P23", "P24"],
      "lit": ["P1", "P2"]
    },
    {
      "name": "R12-PP1", "tray_point": "R12", "drop_mm": 400,
      "ports": ["P1", "P2", "P3", "P4", "P5", "P6", "P7", "P8", "P9", "P10", "P11", "P12",
                "P13", "P14", "P15", "P16", "P17", "P18", "P19", "P20", "P21", "P22", "P23", "P24"],
      "lit": ["P1", "P2", "P3", "P4"]
    },
    {
      "name": "R12-PP3", "tray_point": "R12", "drop_mm": 650,
      "ports": ["P1", "P2", "P3", "P4", "P5", "P6", "P7", "P8", "P9", "P10", "P11", "P12",
                "P13", "P14", "P15", "P16", "P17", "P18", "P19", "P20", "P21", "P22", "P23", "P24"],
      "lit": ["P1", "P7"]
    },
    {
      "name": "R13-PP1", "tray_point": "R13", "drop_mm": 400,
      "ports": ["P1", "P2", "P3", "P4", "P5", "P6", "P7", "P8", "P9", "P10", "P11", "P12",
                "P13", "P14", "P15", "P16", "P17", "P18", "P19", "P20", "P21", "P22", "P23", "P24"],
      "lit": []
    },
    {
      "name": "R21-PP2", "tray_point": "R21", "drop_mm": 520,
      "ports": ["P1", "P2", "P3", "P4", "P5", "P6", "P7", "P8", "P9", "P10", "P11", "P12",
                "P13", "P14", "P15", "P16", "P17", "P18", "P19", "P20", "P21", "P22", "P23", "P24"],
      "lit": ["P5", "P6"]
    },
    {
      "name": "R23-PP1", "tray_point": "R23", "drop_mm": 400,
      "ports": ["P1", "P2", "P3", "P4", "P5", "P6", "P7", "P8", "P9", "P10", "P11", "P12",
                "P13", "P14", "P15", "P16", "P17", "P18", "P19", "P20", "P21", "P22", "P23", "P24"],
      "lit": ["P11", "P12"]
    },
    {
      "name": "MDF-PP1", "tray_point": "MDF", "drop_mm": 900,
      "ports": ["P1", "P2", "P3", "P4", "P5", "P6", "P7", "P8", "P9", "P10", "P11", "P12",
                "P13", "P14", "P15", "P16", "P17", "P18", "P19", "P20", "P21", "P22", "P23", "P24"],
      "lit": ["P1", "P2", "P3"]
    }
  ]
}
