{"title":"Lucia di Lammermoor, women's chorus","layout":{"cloth":{"stet_version":2,"width":1500,"repeat_along":160.00000,"repeat_across":140.00000,"shrinkage_along":3.00,"shrinkage_across":2.00,"is_one_way":false},"pattern":{"pieces":[[1,{"name":"Bodice front","corners":[{"at":{"across":0,"along":120},"is_curved":false},{"at":{"across":85,"along":120},"is_curved":true},{"at":{"across":95,"along":0},"is_curved":false},{"at":{"across":200,"along":35},"is_curved":false},{"at":{"across":165,"along":195},"is_curved":true},{"at":{"across":245,"along":205},"is_curved":false},{"at":{"across":190,"along":390},"is_curved":false},{"at":{"across":0,"along":460},"is_curved":false}],"cutting":"on_fold","copies":1}],[2,{"name":"Bodice back","corners":[{"at":{"across":235,"along":40},"is_curved":false},{"at":{"across":160,"along":40},"is_curved":true},{"at":{"across":145,"along":0},"is_curved":false},{"at":{"across":40,"along":35},"is_curved":false},{"at":{"across":70,"along":195},"is_curved":true},{"at":{"across":0,"along":205},"is_curved":false},{"at":{"across":55,"along":390},"is_curved":false},{"at":{"across":235,"along":390},"is_curved":false}],"cutting":"pair","copies":1}],[3,{"name":"Sleeve","corners":[{"at":{"across":0,"along":150},"is_curved":false},{"at":{"across":70,"along":140},"is_curved":true},{"at":{"across":110,"along":0},"is_curved":true},{"at":{"across":260,"along":0},"is_curved":true},{"at":{"across":300,"along":140},"is_curved":true},{"at":{"across":370,"along":150},"is_curved":false},{"at":{"across":305,"along":590},"is_curved":false},{"at":{"across":65,"along":590},"is_curved":false}],"cutting":"pair","copies":1}],[4,{"name":"Skirt front","corners":[{"at":{"across":0,"along":70},"is_curved":false},{"at":{"across":190,"along":0},"is_curved":false},{"at":{"across":330,"along":990},"is_curved":false},{"at":{"across":170,"along":1020},"is_curved":true},{"at":{"across":0,"along":1020},"is_curved":false}],"cutting":"on_fold","copies":1}],[5,{"name":"Skirt side","corners":[{"at":{"across":140,"along":0},"is_curved":false},{"at":{"across":300,"along":0},"is_curved":false},{"at":{"across":440,"along":990},"is_curved":false},{"at":{"across":220,"along":1030},"is_curved":true},{"at":{"across":0,"along":990},"is_curved":false}],"cutting":"pair","copies":1}],[6,{"name":"Skirt back","corners":[{"at":{"across":340,"along":0},"is_curved":false},{"at":{"across":140,"along":0},"is_curved":false},{"at":{"across":0,"along":990},"is_curved":false},{"at":{"across":160,"along":1020},"is_curved":true},{"at":{"across":340,"along":1020},"is_curved":false}],"cutting":"pair","copies":1}],[7,{"name":"Pocket","corners":[{"at":{"across":0,"along":0},"is_curved":false},{"at":{"across":160,"along":0},"is_curved":false},{"at":{"across":160,"along":110},"is_curved":false},{"at":{"across":160,"along":180},"is_curved":true},{"at":{"across":0,"along":180},"is_curved":true},{"at":{"across":0,"along":110},"is_curved":false}],"cutting":"single","copies":1}]],"seams":[{"first":{"piece":1,"at":{"across":0,"along":460}},"second":{"piece":4,"at":{"across":0,"along":70}},"stripes":"both","joins_opposites":false},{"first":{"piece":1,"at":{"across":190,"along":390}},"second":{"piece":2,"at":{"across":55,"along":390}},"stripes":"cross","joins_opposites":false},{"first":{"piece":2,"at":{"across":235,"along":200}},"second":{"piece":2,"at":{"across":235,"along":200}},"stripes":"both","joins_opposites":true},{"first":{"piece":1,"at":{"across":245,"along":205}},"second":{"piece":3,"at":{"across":0,"along":150}},"stripes":"cross","joins_opposites":false},{"first":{"piece":4,"at":{"across":260,"along":495}},"second":{"piece":5,"at":{"across":70,"along":495}},"stripes":"cross","joins_opposites":false},{"first":{"piece":5,"at":{"across":370,"along":495}},"second":{"piece":6,"at":{"across":70,"along":495}},"stripes":"cross","joins_opposites":false},{"first":{"piece":7,"at":{"across":0,"along":0}},"second":{"piece":5,"at":{"across":140,"along":220}},"stripes":"both","joins_opposites":false}],"allowance":15},"placed":[{"cut":{"piece":1,"hand":"both","number":0},"spot":{"at":{"across":0,"along":2201},"is_turned":true},"is_pinned":false},{"cut":{"piece":2,"hand":"left","number":0},"spot":{"at":{"across":-244,"along":2511},"is_turned":true},"is_pinned":false},{"cut":{"piece":2,"hand":"right","number":0},"spot":{"at":{"across":246,"along":2511},"is_turned":true},"is_pinned":false},{"cut":{"piece":3,"hand":"left","number":0},"spot":{"at":{"across":-20,"along":1680},"is_turned":true},"is_pinned":false},{"cut":{"piece":3,"hand":"right","number":0},"spot":{"at":{"across":20,"along":1680},"is_turned":true},"is_pinned":false},{"cut":{"piece":4,"hand":"both","number":0},"spot":{"at":{"across":0,"along":1035},"is_turned":true},"is_pinned":false},{"cut":{"piece":5,"hand":"left","number":0},"spot":{"at":{"across":-720,"along":52},"is_turned":false},"is_pinned":false},{"cut":{"piece":5,"hand":"right","number":0},"spot":{"at":{"across":720,"along":52},"is_turned":false},"is_pinned":false},{"cut":{"piece":6,"hand":"left","number":0},"spot":{"at":{"across":-380,"along":2121},"is_turned":true},"is_pinned":false},{"cut":{"piece":6,"hand":"right","number":0},"spot":{"at":{"across":380,"along":2121},"is_turned":true},"is_pinned":false},{"cut":{"piece":7,"hand":"left","number":0},"spot":{"at":{"across":443,"along":2056},"is_turned":true},"is_pinned":false}]},"costumes":24,"price":{"cents":6800,"per":"metric"},"units":"metric","tartan":"lammermoor"}
