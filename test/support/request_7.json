{"book":[
{"name":"Selene","genome":{"front":{"pattern":{"from_mother":"moon","from_father":"moon"},"tint":{"from_mother":"rose","from_father":"azure"},"lean":{"from_mother":"upright","from_father":"upright"}},"back":{"pattern":{"from_mother":"rays","from_father":"wash"},"tint":{"from_mother":"gold","from_father":"gold"},"lean":{"from_mother":"upright","from_father":"upright"}}},"diet":{"azure":2,"rose":2,"gold":1},"generation":0,"is_released":false},
{"name":"Marigold","genome":{"front":{"pattern":{"from_mother":"orb","from_father":"orb"},"tint":{"from_mother":"azure","from_father":"azure"},"lean":{"from_mother":"upright","from_father":"upright"}},"back":{"pattern":{"from_mother":"wash","from_father":"wash"},"tint":{"from_mother":"gold","from_father":"gold"},"lean":{"from_mother":"upright","from_father":"upright"}}},"diet":{"azure":2,"rose":0,"gold":3},"generation":0,"is_released":false},
{"name":"Ember","genome":{"front":{"pattern":{"from_mother":"orb","from_father":"orb"},"tint":{"from_mother":"rose","from_father":"gold"},"lean":{"from_mother":"upright","from_father":"upright"}},"back":{"pattern":{"from_mother":"rays","from_father":"rays"},"tint":{"from_mother":"rose","from_father":"azure"},"lean":{"from_mother":"upright","from_father":"upright"}}},"diet":{"azure":0,"rose":3,"gold":2},"generation":0,"is_released":false},
{"name":"Opal","genome":{"front":{"pattern":{"from_mother":"moon","from_father":"orb"},"tint":{"from_mother":"azure","from_father":"azure"},"lean":{"from_mother":"upright","from_father":"upright"}},"back":{"pattern":{"from_mother":"wash","from_father":"wash"},"tint":{"from_mother":"gold","from_father":"gold"},"lean":{"from_mother":"upright","from_father":"upright"}}},"diet":{"azure":0,"rose":0,"gold":0},"parents":{"mother":0,"father":1},"generation":1,"is_released":true},
{"name":"Wren","genome":{"front":{"pattern":{"from_mother":"moon","from_father":"orb"},"tint":{"from_mother":"azure","from_father":"azure"},"lean":{"from_mother":"upright","from_father":"upright"}},"back":{"pattern":{"from_mother":"wash","from_father":"wash"},"tint":{"from_mother":"gold","from_father":"gold"},"lean":{"from_mother":"upright","from_father":"upright"}}},"diet":{"azure":0,"rose":0,"gold":0},"parents":{"mother":0,"father":1},"generation":1,"is_released":false},
{"name":"Saffron","genome":{"front":{"pattern":{"from_mother":"moon","from_father":"moon"},"tint":{"from_mother":"azure","from_father":"azure"},"lean":{"from_mother":"upright","from_father":"upright"}},"back":{"pattern":{"from_mother":"wash","from_father":"wash"},"tint":{"from_mother":"gold","from_father":"gold"},"lean":{"from_mother":"upright","from_father":"upright"}}},"diet":{"azure":2,"rose":0,"gold":2},"parents":{"mother":3,"father":4},"generation":2,"is_released":false},
{"name":"Marina","genome":{"front":{"pattern":{"from_mother":"orb","from_father":"moon"},"tint":{"from_mother":"rose","from_father":"rose"},"lean":{"from_mother":"upright","from_father":"upright"}},"back":{"pattern":{"from_mother":"tide","from_father":"tide"},"tint":{"from_mother":"azure","from_father":"gold"},"lean":{"from_mother":"upright","from_father":"upright"}}},"diet":{"azure":2,"rose":2,"gold":1},"generation":0,"is_released":false},
{"name":"Valentine","genome":{"front":{"pattern":{"from_mother":"heart","from_father":"heart"},"tint":{"from_mother":"rose","from_father":"azure"},"lean":{"from_mother":"upright","from_father":"upright"}},"back":{"pattern":{"from_mother":"wash","from_father":"wash"},"tint":{"from_mother":"rose","from_father":"rose"},"lean":{"from_mother":"upright","from_father":"upright"}}},"diet":{"azure":4,"rose":0,"gold":0},"generation":0,"is_released":false},
{"name":"Vega","genome":{"front":{"pattern":{"from_mother":"star","from_father":"star"},"tint":{"from_mother":"azure","from_father":"gold"},"lean":{"from_mother":"upright","from_father":"upright"}},"back":{"pattern":{"from_mother":"halo","from_father":"halo"},"tint":{"from_mother":"rose","from_father":"rose"},"lean":{"from_mother":"upright","from_father":"upright"}}},"diet":{"azure":2,"rose":1,"gold":2},"generation":0,"is_released":false},
{"name":"Semper","genome":{"front":{"pattern":{"from_mother":"tulip","from_father":"tulip"},"tint":{"from_mother":"rose","from_father":"gold"},"lean":{"from_mother":"upright","from_father":"upright"}},"back":{"pattern":{"from_mother":"wash","from_father":"halo"},"tint":{"from_mother":"gold","from_father":"gold"},"lean":{"from_mother":"upright","from_father":"upright"}}},"diet":{"azure":0,"rose":4,"gold":0},"generation":0,"is_released":false},
{"name":"Zephyr","genome":{"front":{"pattern":{"from_mother":"sail","from_father":"sail"},"tint":{"from_mother":"gold","from_father":"gold"},"lean":{"from_mother":"right","from_father":"right"}},"back":{"pattern":{"from_mother":"tide","from_father":"tide"},"tint":{"from_mother":"azure","from_father":"gold"},"lean":{"from_mother":"upright","from_father":"right"}}},"diet":{"azure":2,"rose":0,"gold":3},"generation":0,"is_released":false},
{"name":"Umbra","genome":{"front":{"pattern":{"from_mother":"moon","from_father":"star"},"tint":{"from_mother":"azure","from_father":"azure"},"lean":{"from_mother":"left","from_father":"left"}},"back":{"pattern":{"from_mother":"rays","from_father":"halo"},"tint":{"from_mother":"rose","from_father":"rose"},"lean":{"from_mother":"left","from_father":"left"}}},"diet":{"azure":3,"rose":2,"gold":0},"generation":0,"is_released":false}
],
"light_table":{"left":11,"right":10,"older":"left"},
"pond":{"parents":{"mother":3,"father":4},"nymphs":[{"genome":{"front":{"pattern":{"from_mother":"moon","from_father":"moon"},"tint":{"from_mother":"azure","from_father":"azure"},"lean":{"from_mother":"upright","from_father":"upright"}},"back":{"pattern":{"from_mother":"wash","from_father":"wash"},"tint":{"from_mother":"gold","from_father":"gold"},"lean":{"from_mother":"upright","from_father":"upright"}}},"diet":{"azure":2,"rose":0,"gold":2},"adult":5},{"genome":{"front":{"pattern":{"from_mother":"orb","from_father":"orb"},"tint":{"from_mother":"azure","from_father":"azure"},"lean":{"from_mother":"upright","from_father":"upright"}},"back":{"pattern":{"from_mother":"wash","from_father":"wash"},"tint":{"from_mother":"gold","from_father":"gold"},"lean":{"from_mother":"upright","from_father":"upright"}}},"diet":{"azure":0,"rose":0,"gold":1}}]},
"gallery":[5,5,5,5,5,5],
"is_recipe_open":true}
