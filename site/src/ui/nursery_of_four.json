{"seed":3,"night":1,"phase":{"nursery":[
{"mother":{"moth":{"name":"Footman","genes":
{"shade":16,"hue":9,"bands":12,"spacing":5,"speckles":7,"motif":"wavy","angle":5},
"diet":[]},"rested_at":{"x":520,"y":326}},
"father":{"moth":{"name":"Heath","genes":
{"shade":15,"hue":0,"bands":13,"spacing":12,"speckles":5,"motif":"swept","angle":7},
"diet":[]},"rested_at":{"x":716,"y":318}},
"eggs":[
{"shade":15,"hue":0,"bands":15,"spacing":7,"speckles":4,"motif":"swept","angle":7},
{"shade":14,"hue":11,"bands":10,"spacing":14,"speckles":8,"motif":"wavy","angle":7},
{"shade":14,"hue":11,"bands":12,"spacing":14,"speckles":5,"motif":"wavy","angle":7},
{"shade":17,"hue":2,"bands":15,"spacing":13,"speckles":5,"motif":"wavy","angle":8}
],"diet":["ivy","ivy","ivy"]},
{"mother":{"moth":{"name":"Lackey","genes":
{"shade":8,"hue":15,"bands":8,"spacing":7,"speckles":4,"motif":"zigzag","angle":7},
"diet":[]},"rested_at":{"x":271,"y":388}},
"father":{"moth":{"name":"Brindle","genes":
{"shade":14,"hue":19,"bands":4,"spacing":19,"speckles":14,"motif":"arched","angle":9},
"diet":[]},"rested_at":{"x":520,"y":458}},
"eggs":[
{"shade":6,"hue":20,"bands":5,"spacing":8,"speckles":4,"motif":"arched","angle":7},
{"shade":9,"hue":15,"bands":3,"spacing":7,"speckles":5,"motif":"arched","angle":9},
{"shade":6,"hue":20,"bands":5,"spacing":20,"speckles":15,"motif":"zigzag","angle":9},
{"shade":9,"hue":13,"bands":2,"spacing":20,"speckles":6,"motif":"arched","angle":7}
],"diet":["dock"]},
{"mother":{"moth":{"name":"Magpie","genes":
{"shade":10,"hue":5,"bands":16,"spacing":2,"speckles":5,"motif":"arched","angle":10},
"diet":[]}},
"father":{"moth":{"name":"Nutmeg","genes":
{"shade":13,"hue":11,"bands":8,"spacing":10,"speckles":20,"motif":"wavy","angle":3},
"diet":[]}},
"eggs":[
{"shade":11,"hue":6,"bands":10,"spacing":9,"speckles":6,"motif":"wavy","angle":3},
{"shade":14,"hue":9,"bands":18,"spacing":12,"speckles":20,"motif":"wavy","angle":3},
{"shade":14,"hue":11,"bands":16,"spacing":9,"speckles":20,"motif":"arched","angle":10},
{"shade":10,"hue":13,"bands":9,"spacing":4,"speckles":19,"motif":"wavy","angle":4}
],"diet":[]}
]},"journal":[{"released":12,"returned":7,"chased":5}]}
