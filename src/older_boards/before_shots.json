{"rate": 24, "panels": [
{"id": 1, "name": "1.png", "earlier_drawings": [], "frames": 12, "notes": [],
  "drawing": "06f961b802bc46ee168555f066d28f4f0e9afdf3f88174c1ee6f9de004fc30a0"},
{"id": 2, "name": "2.png", "earlier_drawings": [], "frames": 36, "notes": ["She turns"],
  "drawing": "c0cde77fa8fef97d476c10aad3d2d54fcc2f336140d073651c2dcccf1e379fd6"},
{"id": 3, "name": "3.png", "earlier_drawings": [], "notes": [],
  "drawing": "12f37a8a84034d3e623d726fe10e5031f4df997ac13f4d5571b5a90c41fb84fe"},
{"id": 4, "name": "4.png", "earlier_drawings": [], "notes": [],
  "drawing": "7c447aa2524264a3e24df73a6fddd8db360840f895bcb5e54d643c18de26a8ae"},
{"id": 5, "name": "5.png", "earlier_drawings": [], "notes": [],
  "drawing": "20514397d70d8fb99e021a5f28fbeba3fc29814ec452ef1a3a3fcf42b08bb752"}
], "shelf": [], "departures": [], "questions": [], "next_id": 6}
