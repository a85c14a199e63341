{"workspace":{"root":{"weight":1,"part":{"group":{"id":100,"axis":"across","children":[{"weight":120,"part":{"pane":{"id":4,"name":"Files","content":"files","min_width":220,"min_height":160,"max_width":{"pixels":300}}}},{"weight":680,"part":{"group":{"id":101,"axis":"down","children":[{"weight":750,"part":{"group":{"id":102,"axis":"across","children":[{"weight":450,"part":{"pane":{"id":1,"name":"Source","content":"persian","min_width":320,"min_height":200,"max_width":{"characters":75}}}},{"weight":550,"part":{"pane":{"id":0,"name":"Translation","content":"english","min_width":320,"min_height":200,"max_width":{"characters":75}}}}]}}},{"weight":250,"part":{"pane":{"id":3,"name":"Notes","content":"notes","min_width":260,"min_height":140}}}]}}},{"weight":200,"part":{"pane":{"id":2,"name":"Glossary","content":"glossary","min_width":220,"min_height":160,"max_width":{"pixels":400}}}}]}}},"fold_order":[4,2,3,1,0]},"screens":[{"name":"Half a laptop","width":683,"height":768},{"name":"Laptop","width":1366,"height":768},{"name":"Wide monitor","width":2560,"height":1080}],"layouts":[{"name":"Side by side","workspace":{"root":{"weight":1,"part":{"group":{"id":100,"axis":"across","children":[{"weight":120,"part":{"pane":{"id":4,"name":"Files","content":"files","min_width":220,"min_height":160}}},{"weight":680,"part":{"group":{"id":101,"axis":"down","children":[{"weight":750,"part":{"group":{"id":102,"axis":"across","children":[{"weight":450,"part":{"pane":{"id":1,"name":"Source","content":"persian","min_width":320,"min_height":200}}},{"weight":550,"part":{"pane":{"id":0,"name":"Translation","content":"english","min_width":320,"min_height":200}}}]}}},{"weight":250,"part":{"pane":{"id":3,"name":"Notes","content":"notes","min_width":260,"min_height":140}}}]}}},{"weight":200,"part":{"pane":{"id":2,"name":"Glossary","content":"glossary","min_width":220,"min_height":160}}}]}}},"fold_order":[4,2,3,1,0]}},{"name":"One above the other","workspace":{"root":{"weight":1,"part":{"group":{"id":100,"axis":"across","children":[{"weight":250,"part":{"pane":{"id":4,"name":"Files","content":"files","min_width":220,"min_height":160}}},{"weight":370,"part":{"group":{"id":101,"axis":"down","children":[{"weight":500,"part":{"pane":{"id":1,"name":"Source","content":"persian","min_width":320,"min_height":200}}},{"weight":500,"part":{"pane":{"id":0,"name":"Translation","content":"english","min_width":320,"min_height":200}}}]}}},{"weight":380,"part":{"group":{"id":102,"axis":"down","children":[{"weight":600,"part":{"pane":{"id":2,"name":"Glossary","content":"glossary","min_width":220,"min_height":160}}},{"weight":400,"part":{"pane":{"id":3,"name":"Notes","content":"notes","min_width":260,"min_height":140}}}]}}}]}}},"fold_order":[4,2,3,1,0]}},{"name":"Wide margins","workspace":{"root":{"weight":1,"part":{"group":{"id":100,"axis":"across","children":[{"weight":250,"part":{"pane":{"id":4,"name":"Files","content":"files","min_width":220,"min_height":160}}},{"weight":190,"part":{"pane":{"id":1,"name":"Source","content":"persian","min_width":320,"min_height":200}}},{"weight":215,"part":{"pane":{"id":0,"name":"Translation","content":"english","min_width":320,"min_height":200}}},{"weight":345,"part":{"group":{"id":102,"axis":"down","children":[{"weight":600,"part":{"pane":{"id":2,"name":"Glossary","content":"glossary","min_width":220,"min_height":160}}},{"weight":400,"part":{"pane":{"id":3,"name":"Notes","content":"notes","min_width":260,"min_height":140}}}]}}}]}}},"fold_order":[4,2,3,1,0]}},{"name":"Capped","workspace":{"root":{"weight":1,"part":{"group":{"id":100,"axis":"across","children":[{"weight":120,"part":{"pane":{"id":4,"name":"Files","content":"files","min_width":220,"min_height":160,"max_width":{"pixels":300}}}},{"weight":680,"part":{"group":{"id":101,"axis":"down","children":[{"weight":750,"part":{"group":{"id":102,"axis":"across","children":[{"weight":450,"part":{"pane":{"id":1,"name":"Source","content":"persian","min_width":320,"min_height":200,"max_width":{"characters":75}}}},{"weight":550,"part":{"pane":{"id":0,"name":"Translation","content":"english","min_width":320,"min_height":200,"max_width":{"characters":75}}}}]}}},{"weight":250,"part":{"pane":{"id":3,"name":"Notes","content":"notes","min_width":260,"min_height":140}}}]}}},{"weight":200,"part":{"pane":{"id":2,"name":"Glossary","content":"glossary","min_width":220,"min_height":160,"max_width":{"pixels":400}}}}]}}},"fold_order":[4,2,3,1,0]}}],"text_size":16}