{"season":{"seed":1,"taste":{"colors":["blue","white","red","yellow"],"slope":"even","treasure":"feather"},"ground":{"places":[null,null,null,null,null,null,null,null,null,null,null,null,null,null,null,null,null,null,null,null,null,null,null,null,{"id":0,"look":{"kind":"shell","color":"blue","bulk":"large"},"nights_out":8},null,null,null,null,null,{"id":29,"look":{"kind":"shell","color":"yellow","bulk":"large"},"nights_out":3},null,null,null,{"id":47,"look":{"kind":"feather","color":"blue","bulk":"large"},"nights_out":0},{"id":48,"look":{"kind":"cap","color":"green","bulk":"small"},"nights_out":0},{"id":49,"look":{"kind":"cap","color":"green","bulk":"medium"},"nights_out":0},{"id":50,"look":{"kind":"feather","color":"red","bulk":"medium"},"nights_out":0},{"id":51,"look":{"kind":"flower","color":"white","bulk":"medium"},"nights_out":0},{"id":52,"look":{"kind":"feather","color":"yellow","bulk":"large"},"nights_out":0}]},"nights":[{"grounds":[{"places":[null,null,{"id":2,"look":{"kind":"flower","color":"white","bulk":"small"},"nights_out":0},null,null,null,null,{"id":0,"look":{"kind":"shell","color":"blue","bulk":"large"},"nights_out":0},null,null,null,null,null,null,null,null,null,null,null,null,{"id":1,"look":{"kind":"cap","color":"green","bulk":"small"},"nights_out":0},null,null,null,null,null,null,null,null,null,null,null,{"id":3,"look":{"kind":"berry","color":"red","bulk":"small"},"nights_out":0},null,null,null,null,null,null,null]},{"places":[null,null,{"id":2,"look":{"kind":"flower","color":"white","bulk":"small"},"nights_out":0},null,null,null,null,{"id":0,"look":{"kind":"shell","color":"blue","bulk":"large"},"nights_out":0},null,null,null,null,null,null,null,null,null,null,null,null,null,null,null,null,null,null,null,null,null,null,null,null,{"id":3,"look":{"kind":"berry","color":"red","bulk":"small"},"nights_out":0},null,null,null,null,null,null,null]},{"places":[null,null,{"id":2,"look":{"kind":"flower","color":"white","bulk":"small"},"nights_out":0},null,{"id":3,"look":{"kind":"berry","color":"red","bulk":"small"},"nights_out":0},null,null,{"id":0,"look":{"kind":"shell","color":"blue","bulk":"large"},"nights_out":0},null,null,null,null,null,null,null,null,null,null,null,null,null,null,null,null,null,null,null,null,null,null,null,null,null,null,null,null,null,null,null,null]},{"places":[null,null,{"id":2,"look":{"kind":"flower","color":"white","bulk":"small"},"nights_out":0},null,{"id":3,"look":{"kind":"berry","color":"red","bulk":"small"},"nights_out":0},null,null,null,null,null,null,null,null,null,null,null,null,null,null,null,null,null,null,null,{"id":0,"look":{"kind":"shell","color":"blue","bulk":"large"},"nights_out":0},null,null,null,null,null,null,null,null,null,null,null,null,null,null,null]}],"moves":[{"item":{"id":1,"look":{"kind":"cap","color":"green","bulk":"small"},"nights_out":0},"from":20},{"item":{"id":3,"look":{"kind":"berry","color":"red","bulk":"small"},"nights_out":0},"from":32,"to":4},{"item":{"id":0,"look":{"kind":"shell","color":"blue","bulk":"large"},"nights_out":0},"from":7,"to":24}]},{"grounds":[{"places":[null,null,{"id":2,"look":{"kind":"flower","color":"white","bulk":"small"},"nights_out":1},null,{"id":3,"look":{"kind":"berry","color":"red","bulk":"small"},"nights_out":1},null,null,null,null,null,null,null,null,null,null,null,null,null,null,null,null,null,null,null,{"id":0,"look":{"kind":"shell","color":"blue","bulk":"large"},"nights_out":1},null,null,null,null,null,null,null,null,null,{"id":4,"look":{"kind":"shell","color":"red","bulk":"medium"},"nights_out":0},{"id":5,"look":{"kind":"shell","color":"white","bulk":"small"},"nights_out":0},{"id":6,"look":{"kind":"berry","color":"blue","bulk":"large"},"nights_out":0},{"id":7,"look":{"kind":"cap","color":"yellow","bulk":"small"},"nights_out":0},{"id":8,"look":{"kind":"flower","color":"green","bulk":"small"},"nights_out":0},{"id":9,"look":{"kind":"shell","color":"red","bulk":"large"},"nights_out":0}]}],"moves":[]},{"grounds":[{"places":[null,null,{"id":2,"look":{"kind":"flower","color":"white","bulk":"small"},"nights_out":2},null,{"id":3,"look":{"kind":"berry","color":"red","bulk":"small"},"nights_out":2},null,null,null,null,null,null,null,null,null,null,null,null,null,null,null,null,null,null,null,{"id":0,"look":{"kind":"shell","color":"blue","bulk":"large"},"nights_out":2},null,null,null,null,null,null,null,null,null,{"id":10,"look":{"kind":"berry","color":"white","bulk":"small"},"nights_out":0},{"id":11,"look":{"kind":"cap","color":"red","bulk":"medium"},"nights_out":0},{"id":12,"look":{"kind":"shell","color":"blue","bulk":"large"},"nights_out":0},{"id":13,"look":{"kind":"berry","color":"yellow","bulk":"small"},"nights_out":0},{"id":14,"look":{"kind":"flower","color":"green","bulk":"medium"},"nights_out":0},{"id":15,"look":{"kind":"shell","color":"white","bulk":"medium"},"nights_out":0}]}],"moves":[]},{"grounds":[{"places":[null,null,{"id":2,"look":{"kind":"flower","color":"white","bulk":"small"},"nights_out":3},null,{"id":3,"look":{"kind":"berry","color":"red","bulk":"small"},"nights_out":3},null,null,null,null,null,null,null,null,null,null,null,null,null,null,null,null,null,null,null,{"id":0,"look":{"kind":"shell","color":"blue","bulk":"large"},"nights_out":3},null,null,null,null,null,null,null,null,null,{"id":16,"look":{"kind":"feather","color":"yellow","bulk":"medium"},"nights_out":0},{"id":17,"look":{"kind":"shell","color":"blue","bulk":"large"},"nights_out":0},{"id":18,"look":{"kind":"feather","color":"white","bulk":"medium"},"nights_out":0},{"id":19,"look":{"kind":"berry","color":"red","bulk":"medium"},"nights_out":0},{"id":20,"look":{"kind":"flower","color":"red","bulk":"medium"},"nights_out":0},{"id":21,"look":{"kind":"feather","color":"green","bulk":"large"},"nights_out":0}]},{"places":[null,null,null,null,{"id":3,"look":{"kind":"berry","color":"red","bulk":"small"},"nights_out":3},null,null,null,null,null,null,null,null,null,null,null,null,null,null,null,null,null,null,null,{"id":0,"look":{"kind":"shell","color":"blue","bulk":"large"},"nights_out":3},null,null,null,null,null,null,null,null,null,{"id":16,"look":{"kind":"feather","color":"yellow","bulk":"medium"},"nights_out":0},{"id":17,"look":{"kind":"shell","color":"blue","bulk":"large"},"nights_out":0},{"id":18,"look":{"kind":"feather","color":"white","bulk":"medium"},"nights_out":0},{"id":19,"look":{"kind":"berry","color":"red","bulk":"medium"},"nights_out":0},{"id":20,"look":{"kind":"flower","color":"red","bulk":"medium"},"nights_out":0},{"id":21,"look":{"kind":"feather","color":"green","bulk":"large"},"nights_out":0}]}],"moves":[{"item":{"id":2,"look":{"kind":"flower","color":"white","bulk":"small"},"nights_out":3},"from":2}]},{"grounds":[{"places":[null,null,null,null,{"id":28,"look":{"kind":"berry","color":"red","bulk":"small"},"nights_out":0},null,null,null,null,null,null,null,null,null,null,null,null,null,null,null,null,null,null,null,{"id":0,"look":{"kind":"shell","color":"blue","bulk":"large"},"nights_out":4},null,null,null,null,null,null,null,null,null,{"id":22,"look":{"kind":"shell","color":"blue","bulk":"small"},"nights_out":0},{"id":23,"look":{"kind":"berry","color":"green","bulk":"small"},"nights_out":0},{"id":24,"look":{"kind":"cap","color":"white","bulk":"small"},"nights_out":0},{"id":25,"look":{"kind":"berry","color":"red","bulk":"small"},"nights_out":0},{"id":26,"look":{"kind":"shell","color":"yellow","bulk":"small"},"nights_out":0},{"id":27,"look":{"kind":"cap","color":"green","bulk":"large"},"nights_out":0}]}],"moves":[]},{"grounds":[{"places":[null,null,null,null,{"id":28,"look":{"kind":"berry","color":"red","bulk":"small"},"nights_out":1},null,null,null,null,{"id":29,"look":{"kind":"shell","color":"yellow","bulk":"large"},"nights_out":0},null,null,null,null,null,null,null,null,null,null,null,null,null,null,{"id":0,"look":{"kind":"shell","color":"blue","bulk":"large"},"nights_out":5},null,null,null,null,null,null,null,null,null,null,{"id":30,"look":{"kind":"berry","color":"white","bulk":"small"},"nights_out":0},{"id":31,"look":{"kind":"shell","color":"blue","bulk":"small"},"nights_out":0},{"id":32,"look":{"kind":"shell","color":"green","bulk":"large"},"nights_out":0},{"id":33,"look":{"kind":"feather","color":"red","bulk":"large"},"nights_out":0},{"id":34,"look":{"kind":"cap","color":"green","bulk":"small"},"nights_out":0}]},{"places":[null,null,null,null,{"id":28,"look":{"kind":"berry","color":"red","bulk":"small"},"nights_out":1},null,null,null,null,null,null,null,null,null,null,null,null,null,null,null,null,null,null,null,{"id":0,"look":{"kind":"shell","color":"blue","bulk":"large"},"nights_out":5},null,null,null,null,null,{"id":29,"look":{"kind":"shell","color":"yellow","bulk":"large"},"nights_out":0},null,null,null,null,{"id":30,"look":{"kind":"berry","color":"white","bulk":"small"},"nights_out":0},{"id":31,"look":{"kind":"shell","color":"blue","bulk":"small"},"nights_out":0},{"id":32,"look":{"kind":"shell","color":"green","bulk":"large"},"nights_out":0},{"id":33,"look":{"kind":"feather","color":"red","bulk":"large"},"nights_out":0},{"id":34,"look":{"kind":"cap","color":"green","bulk":"small"},"nights_out":0}]}],"moves":[{"item":{"id":29,"look":{"kind":"shell","color":"yellow","bulk":"large"},"nights_out":0},"from":9,"to":30}]},{"grounds":[{"places":[null,null,null,null,{"id":28,"look":{"kind":"berry","color":"red","bulk":"small"},"nights_out":2},null,null,null,null,null,null,null,null,null,null,null,null,null,null,null,null,null,null,null,{"id":0,"look":{"kind":"shell","color":"blue","bulk":"large"},"nights_out":6},null,null,null,null,null,{"id":29,"look":{"kind":"shell","color":"yellow","bulk":"large"},"nights_out":1},null,null,null,{"id":35,"look":{"kind":"berry","color":"blue","bulk":"small"},"nights_out":0},{"id":36,"look":{"kind":"feather","color":"yellow","bulk":"medium"},"nights_out":0},{"id":37,"look":{"kind":"berry","color":"red","bulk":"medium"},"nights_out":0},{"id":38,"look":{"kind":"berry","color":"green","bulk":"large"},"nights_out":0},{"id":39,"look":{"kind":"feather","color":"white","bulk":"large"},"nights_out":0},{"id":40,"look":{"kind":"berry","color":"blue","bulk":"small"},"nights_out":0}]}],"moves":[]},{"grounds":[{"places":[null,null,null,null,{"id":28,"look":{"kind":"berry","color":"red","bulk":"small"},"nights_out":3},null,null,null,null,null,null,null,null,null,null,null,null,null,null,null,null,null,null,null,{"id":0,"look":{"kind":"shell","color":"blue","bulk":"large"},"nights_out":7},null,null,null,null,null,{"id":29,"look":{"kind":"shell","color":"yellow","bulk":"large"},"nights_out":2},null,null,null,{"id":41,"look":{"kind":"flower","color":"green","bulk":"small"},"nights_out":0},{"id":42,"look":{"kind":"flower","color":"red","bulk":"large"},"nights_out":0},{"id":43,"look":{"kind":"flower","color":"yellow","bulk":"small"},"nights_out":0},{"id":44,"look":{"kind":"flower","color":"blue","bulk":"large"},"nights_out":0},{"id":45,"look":{"kind":"flower","color":"red","bulk":"large"},"nights_out":0},{"id":46,"look":{"kind":"cap","color":"white","bulk":"medium"},"nights_out":0}]}],"moves":[]},{"grounds":[{"places":[null,null,null,null,{"id":28,"look":{"kind":"berry","color":"red","bulk":"small"},"nights_out":4},null,null,null,null,null,null,null,null,null,null,null,null,null,null,null,null,null,null,null,{"id":0,"look":{"kind":"shell","color":"blue","bulk":"large"},"nights_out":8},null,null,null,null,null,{"id":29,"look":{"kind":"shell","color":"yellow","bulk":"large"},"nights_out":3},null,null,null,{"id":47,"look":{"kind":"feather","color":"blue","bulk":"large"},"nights_out":0},{"id":48,"look":{"kind":"cap","color":"green","bulk":"small"},"nights_out":0},{"id":49,"look":{"kind":"cap","color":"green","bulk":"medium"},"nights_out":0},{"id":50,"look":{"kind":"feather","color":"red","bulk":"medium"},"nights_out":0},{"id":51,"look":{"kind":"flower","color":"white","bulk":"medium"},"nights_out":0},{"id":52,"look":{"kind":"feather","color":"yellow","bulk":"large"},"nights_out":0}]},{"places":[null,null,null,null,null,null,null,null,null,null,null,null,null,null,null,null,null,null,null,null,null,null,null,null,{"id":0,"look":{"kind":"shell","color":"blue","bulk":"large"},"nights_out":8},null,null,null,null,null,{"id":29,"look":{"kind":"shell","color":"yellow","bulk":"large"},"nights_out":3},null,null,null,{"id":47,"look":{"kind":"feather","color":"blue","bulk":"large"},"nights_out":0},{"id":48,"look":{"kind":"cap","color":"green","bulk":"small"},"nights_out":0},{"id":49,"look":{"kind":"cap","color":"green","bulk":"medium"},"nights_out":0},{"id":50,"look":{"kind":"feather","color":"red","bulk":"medium"},"nights_out":0},{"id":51,"look":{"kind":"flower","color":"white","bulk":"medium"},"nights_out":0},{"id":52,"look":{"kind":"feather","color":"yellow","bulk":"large"},"nights_out":0}]}],"moves":[{"item":{"id":28,"look":{"kind":"berry","color":"red","bulk":"small"},"nights_out":4},"from":4}]}],"heap":[{"id":1,"look":{"kind":"cap","color":"green","bulk":"small"},"nights_out":0},{"id":2,"look":{"kind":"flower","color":"white","bulk":"small"},"nights_out":3},{"id":28,"look":{"kind":"berry","color":"red","bulk":"small"},"nights_out":4}],"apprentices":[{"who":"pip","visits":[{"day":2,"display":[null,null,{"kind":"flower","color":"white","bulk":"small"},null,{"kind":"berry","color":"red","bulk":"small"},null,null,null,null,null,null,null,null,null,null,null,null,null,null,null,null,null,null,null,{"kind":"shell","color":"blue","bulk":"large"},null,null,null,null,null,null,null]},{"day":4,"display":[null,null,{"kind":"flower","color":"white","bulk":"small"},null,{"kind":"berry","color":"red","bulk":"small"},null,null,null,null,null,null,null,null,null,null,null,null,null,null,null,null,null,null,null,{"kind":"shell","color":"blue","bulk":"large"},null,null,null,null,null,null,null]},{"day":6,"display":[null,null,null,null,{"kind":"berry","color":"red","bulk":"small"},null,null,null,null,null,null,null,null,null,null,null,null,null,null,null,null,null,null,null,{"kind":"shell","color":"blue","bulk":"large"},null,null,null,null,null,null,null]},{"day":8,"display":[null,null,null,null,{"kind":"berry","color":"red","bulk":"small"},null,null,null,null,null,null,null,null,null,null,null,null,null,null,null,null,null,null,null,{"kind":"shell","color":"blue","bulk":"large"},null,null,null,null,null,{"kind":"shell","color":"yellow","bulk":"large"},null]},{"day":10,"display":[null,null,null,null,null,null,null,null,null,null,null,null,null,null,null,null,null,null,null,null,null,null,null,null,{"kind":"shell","color":"blue","bulk":"large"},null,null,null,null,null,{"kind":"shell","color":"yellow","bulk":"large"},null]}],"practice":[null,null,null,null,null,null,null,null,null,null,null,null,null,null,null,null,null,null,null,null,null,null,null,null,{"kind":"shell","color":"blue","bulk":"large"},null,null,null,null,null,{"kind":"shell","color":"yellow","bulk":"large"},null]},{"who":"tuck","visits":[{"day":3,"display":[null,null,{"kind":"flower","color":"white","bulk":"small"},null,{"kind":"berry","color":"red","bulk":"small"},null,null,null,null,null,null,null,null,null,null,null,null,null,null,null,null,null,null,null,{"kind":"shell","color":"blue","bulk":"large"},null,null,null,null,null,null,null]},{"day":7,"display":[null,null,null,null,{"kind":"berry","color":"red","bulk":"small"},null,null,null,null,null,null,null,null,null,null,null,null,null,null,null,null,null,null,null,{"kind":"shell","color":"blue","bulk":"large"},null,null,null,null,null,{"kind":"shell","color":"yellow","bulk":"large"},null]}],"practice":[null,null,null,null,{"kind":"berry","color":"red","bulk":"small"},null,null,null,null,null,null,null,null,null,null,null,null,null,null,null,null,null,null,null,{"kind":"shell","color":"blue","bulk":"large"},null,null,null,null,null,{"kind":"shell","color":"yellow","bulk":"large"},null]},{"who":"wisp","visits":[{"day":8,"display":[null,null,null,null,{"kind":"berry","color":"red","bulk":"small"},null,null,null,null,null,null,null,null,null,null,null,null,null,null,null,null,null,null,null,{"kind":"shell","color":"blue","bulk":"large"},null,null,null,null,null,{"kind":"shell","color":"yellow","bulk":"large"},null]}],"practice":[null,null,null,null,{"kind":"berry","color":"red","bulk":"small"},null,null,null,null,null,null,null,null,null,null,null,null,null,null,null,null,null,null,null,{"kind":"shell","color":"blue","bulk":"large"},null,null,null,null,null,{"kind":"shell","color":"yellow","bulk":"large"},null]}],"next_id":53},"guesses":[{"wedge":["far_left","blue"]},{"outcast":"red"}]}
