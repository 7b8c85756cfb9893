{
  "automations": [
    {
      "name": "welcome",
      "steps": [
        {"send": "hello"},
        {"wait": "2d"},
        {"if": {
          "interest": "fiction",
          "then": [{"send": "plot"}, {"wait": "3d"}, {"send": "dialogue"}],
          "else": [{"send": "essays"}]
        }},
        {"wait": "4d"},
        {"send": "reading-list"},
        {"wait": "7d"},
        {"send": "stay-in-touch"}
      ]
    },
    {
      "name": "editing",
      "steps": [
        {"send": "checklist"},
        {"wait": "3d"},
        {"if": {
          "clicked": "checklist",
          "then": [{"send": "workshop"}],
          "else": [{"wait": "2d"}, {"send": "nudge"}]
        }}
      ]
    }
  ]
}
