{"seed":3,"night":1,"phase":{"dusk":{"guests":[{"moth":{"name":"Ash","genes":{"shade":13,"hue":13,"bands":4,"spacing":11,"speckles":8,"motif":"wavy","angle":2},"diet":[]}},{"moth":{"name":"Brindle","genes":{"shade":14,"hue":19,"bands":4,"spacing":19,"speckles":14,"motif":"arched","angle":9},"diet":[]}},{"moth":{"name":"Carpet","genes":{"shade":13,"hue":2,"bands":2,"spacing":2,"speckles":18,"motif":"arched","angle":7},"diet":[]}},{"moth":{"name":"Dagger","genes":{"shade":10,"hue":10,"bands":1,"spacing":19,"speckles":20,"motif":"zigzag","angle":10},"diet":[]}},{"moth":{"name":"Ermine","genes":{"shade":5,"hue":9,"bands":0,"spacing":17,"speckles":15,"motif":"wavy","angle":11},"diet":[]}},{"moth":{"name":"Footman","genes":{"shade":16,"hue":9,"bands":12,"spacing":5,"speckles":7,"motif":"wavy","angle":5},"diet":[]}},{"moth":{"name":"Gothic","genes":{"shade":8,"hue":11,"bands":12,"spacing":8,"speckles":12,"motif":"wavy","angle":5},"diet":[]}},{"moth":{"name":"Heath","genes":{"shade":15,"hue":0,"bands":13,"spacing":12,"speckles":5,"motif":"swept","angle":7},"diet":[]}},{"moth":{"name":"Ivory","genes":{"shade":2,"hue":16,"bands":12,"spacing":12,"speckles":12,"motif":"arched","angle":11},"diet":[]}},{"moth":{"name":"Juniper","genes":{"shade":9,"hue":8,"bands":0,"spacing":6,"speckles":16,"motif":"swept","angle":5},"diet":[]}},{"moth":{"name":"Kitten","genes":{"shade":4,"hue":18,"bands":6,"spacing":15,"speckles":18,"motif":"wavy","angle":7},"diet":[]}},{"moth":{"name":"Lackey","genes":{"shade":8,"hue":15,"bands":8,"spacing":7,"speckles":4,"motif":"zigzag","angle":7},"diet":[]}}]}},"journal":[],"chalk":{"marks":[]}}