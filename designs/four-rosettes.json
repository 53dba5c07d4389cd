{
  "name": "Four rosettes",
  "colors": [
    {"name": "honey", "rgb": "#e0a030"},
    {"name": "green", "rgb": "#1f7a5a"},
    {"name": "blue", "rgb": "#23509e"},
    {"name": "black", "rgb": "#26211e"}
  ],
  "keep_apart": [["green", "green"], ["blue", "blue"]],
  "pieces": [
    {
      "name": "khatam",
      "is_star": true,
      "colors": ["honey"],
      "shape": {"sides": [{"angle": 225}, {"angle": 90}], "repeat": 8}
    },
    {
      "name": "petal",
      "colors": ["green", "blue", "black"],
      "shape": {"sides": [
        {"angle": 135}, {"angle": 90}, {"length": "√2", "angle": 135},
        {"length": "√2", "angle": 90}, {"angle": 135}, {"angle": 135}
      ]}
    },
    {
      "name": "square",
      "colors": ["honey", "black"],
      "shape": {"sides": [{"length": "2√2", "angle": 90}], "repeat": 4}
    }
  ],
  "frame": {"repeat": 4, "sides": [
    {"length": "2√2", "angle": 135}, {"length": "2√2", "angle": 270},
    {"length": "2√2", "angle": 135}, {"length": "2√2", "angle": 135},
    {"length": "2√2", "angle": 135}
  ]},
  "tray": [
    {"piece": "petal", "color": "green"},
    {"piece": "petal", "color": "blue"},
    {"piece": "petal", "color": "black"},
    {"piece": "khatam", "color": "honey"}
  ],
  "first_tile": {"piece": "khatam", "color": "honey", "at": {"x": "-1+0.5√2", "y": "1+0.5√2"}}
}
