{"title":"Panels","layout":{"cloth":{"width":1500,"repeat_along":70,"repeat_across":100,"shrinkage_along":30,"shrinkage_across":0,"is_one_way":true},"pattern":{"pieces":[[1,{"name":"Panel","corners":[{"at":{"across":0,"along":0},"is_curved":false},{"at":{"across":800,"along":0},"is_curved":false},{"at":{"across":800,"along":2000},"is_curved":false},{"at":{"across":0,"along":2000},"is_curved":false}],"cutting":"single","copies":1}],[2,{"name":"Panel","corners":[{"at":{"across":0,"along":0},"is_curved":false},{"at":{"across":800,"along":0},"is_curved":false},{"at":{"across":800,"along":2000},"is_curved":false},{"at":{"across":0,"along":2000},"is_curved":false}],"cutting":"single","copies":1}]],"seams":[{"first":{"piece":1,"at":{"across":0,"along":0}},"second":{"piece":2,"at":{"across":0,"along":0}},"stripes":"cross","joins_opposites":false}],"allowance":0},"placed":[{"cut":{"piece":1,"hand":"left","number":0},"spot":{"at":{"across":-750,"along":0},"is_turned":false},"is_pinned":false},{"cut":{"piece":2,"hand":"left","number":0},"spot":{"at":{"across":-750,"along":2010},"is_turned":false},"is_pinned":false}]},"costumes":1,"units":"metric","tartan":"lammermoor"}
