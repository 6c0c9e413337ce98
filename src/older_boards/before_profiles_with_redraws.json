{"rate": 24, "panels": [
{"id": 1, "name": "1.png", "earlier_drawings": [], "notes": [],
  "drawing": "06f961b802bc46ee168555f066d28f4f0e9afdf3f88174c1ee6f9de004fc30a0"},
{"id": 2, "name": "2.png", "frames": 36, "notes": ["She turns"],
  "earlier_drawings": ["c0cde77fa8fef97d476c10aad3d2d54fcc2f336140d073651c2dcccf1e379fd6"],
  "drawing": "7058299627365fc7a3dd7840fd3d56f29306cd30c0f2c13cb500fe79617290ff"},
{"id": 3, "name": "3.png", "earlier_drawings": [], "notes": [],
  "drawing": "12f37a8a84034d3e623d726fe10e5031f4df997ac13f4d5571b5a90c41fb84fe"},
{"id": 5, "name": "4.png", "earlier_drawings": [], "notes": [],
  "drawing": "20514397d70d8fb99e021a5f28fbeba3fc29814ec452ef1a3a3fcf42b08bb752"},
{"id": 6, "name": "5.png", "earlier_drawings": [], "frames": 12, "notes": [],
  "drawing": "e2ca2771fc7c542bcdeeb6065a6e872ff2f2d263a19005b55f63311c0a8f1fa9"},
{"id": 7, "name": "6.png", "earlier_drawings": [], "notes": [],
  "drawing": "a536732cfc6d708c2a7cf7827f7837d97f24ecef862582eb9d7da2746861150f"},
{"id": 8, "name": "7.png", "earlier_drawings": [], "notes": [],
  "drawing": "d98c786cff70da9d10a2c49cf9d849025d3669b95dd56cc7c27c1ebf4cbabc2c"},
{"id": 10, "name": "8.png", "earlier_drawings": [], "notes": [],
  "drawing": "7fdca686b46a12886513de3f6166c815efcb501bbe0f6ecda4acd20c6d48fed7"}
], "shelf": [
{"id": 4, "name": "4.png", "notes": ["The door\nopens"],
  "earlier_drawings": ["4415b7e361fc6f6ba2492adef1f27cfb00d0105e4588177470cecc4214b35284"],
  "drawing": "d08c5f95ebb8581ee4e5c0a2ee534d5a10d3c8e7f3a18d961adf902602bbd8a3"},
{"id": 9, "name": "9.png", "earlier_drawings": [], "frames": 6, "notes": [],
  "drawing": "12f37a8a84034d3e623d726fe10e5031f4df997ac13f4d5571b5a90c41fb84fe"}
], "departures": [
{"story": [1, 2, 3, 4, 5, 6, 7, 8, 9, 10], "first_new_id": 11, "shelved": [4, 9],
  "dismissed": []}
], "questions": [], "next_id": 11}
