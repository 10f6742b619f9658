{
  "name": "Petrel (an invented 12 m racer)",
  "crew": { "max_heel": 25 },
  "hull": {
    "resistance": [
      [0, 0], [1, 15], [2, 55], [3, 120], [4, 210], [4.5, 268], [5, 340], [5.5, 428], [6, 540],
      [6.5, 685], [7, 880], [7.5, 1180], [8, 1650], [8.5, 2320], [9, 3100], [10, 4500],
      [11, 5500], [12, 6300], [14, 7800], [16, 9400], [20, 13500], [24, 18500]
    ],
    "heel_drag": [[0, 1], [10, 1.01], [15, 1.04], [20, 1.1], [25, 1.2], [30, 1.36], [40, 1.8]],
    "righting_moment": [[0, 13000], [10, 38000], [20, 59000], [30, 75000], [40, 85000]],
    "windage": { "area": 5, "height": 4 }
  },
  "keel": { "area": 3.6, "span": 2.5, "depth": 1.1, "stall_leeway": 12 },
  "sails": [
    {
      "name": "Main", "max_true_wind": 38,
      "size": { "area": 52, "center": 8.6, "head": 18.5 },
      "reefs": [
        { "area": 41, "center": 7.7, "head": 16.3 },
        { "area": 29, "center": 6.7, "head": 13.7 }
      ],
      "lift": [[0, 0], [7, 0.86], [12, 1.16], [28, 1.35], [60, 1.35], [90, 1.27], [120, 0.93], [150, 0.39], [180, 0]],
      "drag": [[0, 0.04], [12, 0.03], [28, 0.04], [60, 0.11], [90, 0.38], [120, 0.97], [150, 1.25], [180, 1.3]]
    },
    {
      "name": "Trysail", "max_true_wind": 55,
      "size": { "area": 15, "center": 5, "head": 10.5 },
      "lift": [[0, 0], [12, 0.7], [28, 1.1], [60, 1.2], [90, 1.1], [120, 0.8], [150, 0.35], [180, 0]],
      "drag": [[0, 0.08], [28, 0.08], [60, 0.16], [90, 0.42], [120, 0.9], [150, 1.15], [180, 1.2]]
    },
    {
      "name": "Light jib", "max_true_wind": 15, "max_apparent_wind": 22,
      "size": { "area": 44, "center": 6.8, "head": 17.5 },
      "lift": [[7, 0], [15, 1], [20, 1.37], [27, 1.45], [50, 1.43], [60, 1.25], [100, 0.4], [150, 0], [180, 0]],
      "drag": [[7, 0.05], [15, 0.03], [27, 0.04], [50, 0.25], [60, 0.35], [100, 0.73], [150, 0.7], [180, 0.6]]
    },
    {
      "name": "Heavy jib", "max_true_wind": 30,
      "size": { "area": 33, "center": 6.2, "head": 16 },
      "lift": [[7, 0], [15, 0.95], [20, 1.3], [27, 1.38], [50, 1.36], [60, 1.2], [100, 0.4], [150, 0], [180, 0]],
      "drag": [[7, 0.04], [15, 0.025], [27, 0.03], [50, 0.24], [60, 0.34], [100, 0.73], [150, 0.7], [180, 0.6]]
    },
    {
      "name": "Storm jib", "max_true_wind": 55,
      "size": { "area": 12, "center": 4.6, "head": 10.5 },
      "lift": [[7, 0], [15, 0.8], [27, 1.25], [50, 1.25], [100, 0.4], [150, 0], [180, 0]],
      "drag": [[7, 0.07], [27, 0.06], [50, 0.26], [100, 0.73], [150, 0.7], [180, 0.6]]
    },
    {
      "name": "Code zero", "max_true_wind": 18, "max_apparent_wind": 18, "min_power": 0.7,
      "size": { "area": 85, "center": 7.8, "head": 18.5 },
      "lift": [[28, 0.8], [35, 1.2], [45, 1.35], [60, 1.3], [80, 1.05], [110, 0.55]],
      "drag": [[28, 0.12], [35, 0.12], [45, 0.16], [60, 0.26], [80, 0.42], [110, 0.6]]
    },
    {
      "name": "Runner", "max_true_wind": 22, "min_power": 0.75,
      "size": { "area": 145, "center": 9.6, "head": 19 },
      "lift": [[55, 0.85], [67, 1.08], [75, 1.08], [100, 0.98], [115, 0.85], [130, 0.64], [150, 0.36], [180, 0]],
      "drag": [[55, 0.27], [67, 0.35], [75, 0.39], [100, 0.53], [115, 0.56], [130, 0.55], [150, 0.48], [180, 0.38]]
    },
    {
      "name": "Heavy kite", "max_true_wind": 30, "min_power": 0.65,
      "size": { "area": 105, "center": 8.6, "head": 17 },
      "lift": [[50, 0.85], [60, 1.08], [75, 1.08], [100, 0.95], [115, 0.8], [130, 0.6], [150, 0.33], [180, 0]],
      "drag": [[50, 0.22], [60, 0.28], [75, 0.36], [100, 0.5], [115, 0.54], [130, 0.53], [150, 0.47], [180, 0.38]]
    }
  ],
  "combinations": [
    { "name": "J1", "sails": ["Main", "Light jib"] },
    { "name": "J3", "sails": ["Main", "Heavy jib"] },
    { "name": "C0", "sails": ["Main", "Code zero"] },
    { "name": "A2", "sails": ["Main", "Runner"] },
    { "name": "A5", "sails": ["Main", "Heavy kite"] },
    { "name": "SJ", "sails": ["Main", "Storm jib"] },
    { "name": "Storm", "sails": ["Trysail", "Storm jib"] }
  ]
}
