{"rate": 24, "panels": [
{"id": 1, "name": "1.png", "earlier_drawings": [], "notes": ["Wide", "Hold"], "frames": 12, "shot": "sh010",
  "drawing": "06f961b802bc46ee168555f066d28f4f0e9afdf3f88174c1ee6f9de004fc30a0"},
{"id": 5, "name": "2.png", "earlier_drawings": [], "notes": [], "frames": 30, "shot": "sh020",
  "drawing": "73cb3858a687a8494ca3323053016282f3dad39d42cf62ca4e79dda2aac7d9ac"},
{"id": 6, "name": "3.png", "earlier_drawings": [], "notes": [], "shot": "sh020",
  "drawing": "3bb2abb69ebb27fbfe63c7639624c6ec5e331b841a5bc8c3ebc10b9285e90877"},
{"id": 3, "name": "4.png", "earlier_drawings": [], "notes": [], "shot": "sh020",
  "drawing": "12f37a8a84034d3e623d726fe10e5031f4df997ac13f4d5571b5a90c41fb84fe"}
], "shelf": [
{"id": 2, "name": "2.png", "earlier_drawings": [], "notes": ["She turns"], "frames": 36, "shot": "sh010",
  "drawing": "c0cde77fa8fef97d476c10aad3d2d54fcc2f336140d073651c2dcccf1e379fd6"},
{"id": 4, "name": "4.png", "earlier_drawings": [], "notes": ["Slam"],
  "drawing": "7c447aa2524264a3e24df73a6fddd8db360840f895bcb5e54d643c18de26a8ae"}
], "departures": [
{"story": [1, 2, 3, 4], "first_new_id": 5, "shelved": [2, 4], "dismissed": [4]}
], "questions": [{"panel": 2, "candidates": [5, 6]}], "next_id": 7}
