{"khipu": {
  "title": "A made-up herd count",
  "is_invented": true,
  "main_cord_color": "white/medium brown",
  "note": "Invented for practice. It is not a real khipu.",
  "cords": [
    {"depth": 0, "observed": {"color": "white", "note": "Press f: this cord equals the three pendants after it.", "clusters": [{"knots": [{"long": 2}]}, {"knots": ["single", "single", "single", "single"]}, {"knots": ["single", "single", "single"]}]}},
    {"depth": 0, "observed": {"color": "light brown", "clusters": [{}, {"knots": ["single", "single"]}, {"knots": ["single"]}]}},
    {"depth": 0, "observed": {"color": "medium brown", "clusters": [{"knots": [{"long": 5}]}, {}, {"knots": ["single", "single"]}]}},
    {"depth": 1, "observed": {"color": "red", "clusters": [{}, {"knots": ["single", "single", "single"]}]}},
    {"depth": 1, "observed": {"color": "white/red", "clusters": [{"knots": ["figure_eight"]}, {"knots": ["single", "single"]}]}},
    {"depth": 2, "observed": {"color": "yellow", "clusters": [{"knots": [{"long": 4}]}]}},
    {"depth": 1, "observed": {"color": "red", "clusters": [{"knots": [{"long": 9}]}]}},
    {"depth": 0, "observed": {"color": "light brown", "clusters": [{"knots": [{"long": 7}]}, {"knots": ["single"]}]}},
    {"depth": 0, "observed": {"color": "white", "note": "40 + 24 is 64, but a broken cord hangs between them, so it's no match.", "clusters": [{"knots": [{"long": 4}]}, {"knots": ["single", "single", "single", "single", "single", "single"]}]}},
    {"depth": 0, "observed": {"color": "dark brown", "clusters": [{}, {"knots": ["single", "single", "single", "single"]}]}},
    {"depth": 0, "observed": {"color": "dark brown", "is_broken": true, "note": "Snapped just below the main cord.", "clusters": []}},
    {"depth": 0, "observed": {"color": "dark brown", "clusters": [{"knots": [{"long": 4}]}, {"knots": ["single", "single"]}]}},
    {"depth": 0, "observed": {"color": "blue", "clusters": [{}, {"knots": ["single", "single", "single", "single", "single"]}, {"knots": ["single", "single", "single", "single"]}]}},
    {"depth": 0, "observed": {"color": "white", "clusters": [{"knots": [{"long": 3}]}, {}, {}, {"knots": ["single"]}]}},
    {"depth": 0, "observed": {"color": "blue", "note": "The fifth knot of the middle cluster may be a snarl.", "clusters": [{"knots": [{"long": 3}]}, {"knots": ["single", "single", "single", "single", "single"], "is_doubtful": true}, {"knots": ["single", "single", "single", "single", "single"]}]}},
    {"depth": 0, "observed": {"color": "gray", "is_unreadable": true, "note": "Matted below the first cluster.", "clusters": [{}, {}, {"knots": ["single", "single"]}]}},
    {"depth": 0, "observed": {"color": "green", "note": "The clusters seem to have slipped upward. Only F finds this cord's sum.", "clusters": [{"knots": [{"long": 2}]}, {}, {"knots": ["single", "single"]}, {"knots": ["single", "single"]}]}, "overrule": {"number": "222"}}
  ]
}}
