{"season":{"seed":1,"taste":{"colors":["blue","white","red","yellow"],"slope":"even","treasure":"feather"},"ground":{"places":[{"id":31,"look":{"kind":"shell","color":"yellow","bulk":"large"},"nights_out":8},{"id":1,"look":{"kind":"feather","color":"blue","bulk":"small"},"nights_out":8},{"id":10,"look":{"kind":"shell","color":"white","bulk":"medium"},"nights_out":8},{"id":3,"look":{"kind":"feather","color":"white","bulk":"small"},"nights_out":8},{"id":4,"look":{"kind":"shell","color":"red","bulk":"small"},"nights_out":8},{"id":5,"look":{"kind":"shell","color":"red","bulk":"small"},"nights_out":8},{"id":6,"look":{"kind":"shell","color":"yellow","bulk":"small"},"nights_out":8},{"id":24,"look":{"kind":"shell","color":"blue","bulk":"large"},"nights_out":8},{"id":8,"look":{"kind":"shell","color":"blue","bulk":"medium"},"nights_out":8},{"id":9,"look":{"kind":"shell","color":"blue","bulk":"medium"},"nights_out":8},{"id":2,"look":{"kind":"feather","color":"white","bulk":"small"},"nights_out":8},{"id":11,"look":{"kind":"shell","color":"white","bulk":"medium"},"nights_out":8},{"id":12,"look":{"kind":"shell","color":"red","bulk":"medium"},"nights_out":8},{"id":13,"look":{"kind":"shell","color":"red","bulk":"medium"},"nights_out":8},{"id":14,"look":{"kind":"shell","color":"yellow","bulk":"medium"},"nights_out":8},{"id":15,"look":{"kind":"shell","color":"yellow","bulk":"medium"},"nights_out":8},{"id":16,"look":{"kind":"shell","color":"blue","bulk":"medium"},"nights_out":8},{"id":17,"look":{"kind":"shell","color":"blue","bulk":"medium"},"nights_out":8},{"id":18,"look":{"kind":"shell","color":"white","bulk":"medium"},"nights_out":8},{"id":19,"look":{"kind":"shell","color":"white","bulk":"medium"},"nights_out":8},{"id":20,"look":{"kind":"shell","color":"red","bulk":"medium"},"nights_out":8},{"id":21,"look":{"kind":"shell","color":"red","bulk":"medium"},"nights_out":8},{"id":22,"look":{"kind":"shell","color":"yellow","bulk":"medium"},"nights_out":8},{"id":23,"look":{"kind":"shell","color":"yellow","bulk":"medium"},"nights_out":8},{"id":7,"look":{"kind":"shell","color":"yellow","bulk":"small"},"nights_out":8},{"id":25,"look":{"kind":"shell","color":"blue","bulk":"large"},"nights_out":8},{"id":26,"look":{"kind":"shell","color":"white","bulk":"large"},"nights_out":8},{"id":27,"look":{"kind":"shell","color":"white","bulk":"large"},"nights_out":8},{"id":28,"look":{"kind":"shell","color":"red","bulk":"large"},"nights_out":8},{"id":29,"look":{"kind":"shell","color":"red","bulk":"large"},"nights_out":8},{"id":30,"look":{"kind":"shell","color":"yellow","bulk":"large"},"nights_out":8},{"id":0,"look":{"kind":"feather","color":"blue","bulk":"small"},"nights_out":8},null,null,null,null,null,null,null,null]},"nights":[{"grounds":[{"places":[{"id":0,"look":{"kind":"feather","color":"blue","bulk":"small"},"nights_out":0},{"id":1,"look":{"kind":"feather","color":"blue","bulk":"small"},"nights_out":0},{"id":2,"look":{"kind":"feather","color":"white","bulk":"small"},"nights_out":0},{"id":3,"look":{"kind":"feather","color":"white","bulk":"small"},"nights_out":0},{"id":4,"look":{"kind":"shell","color":"red","bulk":"small"},"nights_out":0},{"id":5,"look":{"kind":"shell","color":"red","bulk":"small"},"nights_out":0},{"id":6,"look":{"kind":"shell","color":"yellow","bulk":"small"},"nights_out":0},{"id":7,"look":{"kind":"shell","color":"yellow","bulk":"small"},"nights_out":0},{"id":8,"look":{"kind":"shell","color":"blue","bulk":"medium"},"nights_out":0},{"id":9,"look":{"kind":"shell","color":"blue","bulk":"medium"},"nights_out":0},{"id":10,"look":{"kind":"shell","color":"white","bulk":"medium"},"nights_out":0},{"id":11,"look":{"kind":"shell","color":"white","bulk":"medium"},"nights_out":0},{"id":12,"look":{"kind":"shell","color":"red","bulk":"medium"},"nights_out":0},{"id":13,"look":{"kind":"shell","color":"red","bulk":"medium"},"nights_out":0},{"id":14,"look":{"kind":"shell","color":"yellow","bulk":"medium"},"nights_out":0},{"id":15,"look":{"kind":"shell","color":"yellow","bulk":"medium"},"nights_out":0},{"id":16,"look":{"kind":"shell","color":"blue","bulk":"medium"},"nights_out":0},{"id":17,"look":{"kind":"shell","color":"blue","bulk":"medium"},"nights_out":0},{"id":18,"look":{"kind":"shell","color":"white","bulk":"medium"},"nights_out":0},{"id":19,"look":{"kind":"shell","color":"white","bulk":"medium"},"nights_out":0},{"id":20,"look":{"kind":"shell","color":"red","bulk":"medium"},"nights_out":0},{"id":21,"look":{"kind":"shell","color":"red","bulk":"medium"},"nights_out":0},{"id":22,"look":{"kind":"shell","color":"yellow","bulk":"medium"},"nights_out":0},{"id":23,"look":{"kind":"shell","color":"yellow","bulk":"medium"},"nights_out":0},{"id":24,"look":{"kind":"shell","color":"blue","bulk":"large"},"nights_out":0},{"id":25,"look":{"kind":"shell","color":"blue","bulk":"large"},"nights_out":0},null,{"id":27,"look":{"kind":"shell","color":"white","bulk":"large"},"nights_out":0},{"id":28,"look":{"kind":"shell","color":"red","bulk":"large"},"nights_out":0},{"id":29,"look":{"kind":"shell","color":"red","bulk":"large"},"nights_out":0},{"id":30,"look":{"kind":"shell","color":"yellow","bulk":"large"},"nights_out":0},{"id":31,"look":{"kind":"shell","color":"yellow","bulk":"large"},"nights_out":0},{"id":32,"look":{"kind":"cap","color":"green","bulk":"small"},"nights_out":0},{"id":26,"look":{"kind":"shell","color":"white","bulk":"large"},"nights_out":0},null,null,null,null,null,null]},{"places":[{"id":0,"look":{"kind":"feather","color":"blue","bulk":"small"},"nights_out":0},{"id":1,"look":{"kind":"feather","color":"blue","bulk":"small"},"nights_out":0},{"id":2,"look":{"kind":"feather","color":"white","bulk":"small"},"nights_out":0},{"id":3,"look":{"kind":"feather","color":"white","bulk":"small"},"nights_out":0},{"id":4,"look":{"kind":"shell","color":"red","bulk":"small"},"nights_out":0},{"id":5,"look":{"kind":"shell","color":"red","bulk":"small"},"nights_out":0},{"id":6,"look":{"kind":"shell","color":"yellow","bulk":"small"},"nights_out":0},{"id":7,"look":{"kind":"shell","color":"yellow","bulk":"small"},"nights_out":0},{"id":8,"look":{"kind":"shell","color":"blue","bulk":"medium"},"nights_out":0},{"id":9,"look":{"kind":"shell","color":"blue","bulk":"medium"},"nights_out":0},{"id":10,"look":{"kind":"shell","color":"white","bulk":"medium"},"nights_out":0},{"id":11,"look":{"kind":"shell","color":"white","bulk":"medium"},"nights_out":0},{"id":12,"look":{"kind":"shell","color":"red","bulk":"medium"},"nights_out":0},{"id":13,"look":{"kind":"shell","color":"red","bulk":"medium"},"nights_out":0},{"id":14,"look":{"kind":"shell","color":"yellow","bulk":"medium"},"nights_out":0},{"id":15,"look":{"kind":"shell","color":"yellow","bulk":"medium"},"nights_out":0},{"id":16,"look":{"kind":"shell","color":"blue","bulk":"medium"},"nights_out":0},{"id":17,"look":{"kind":"shell","color":"blue","bulk":"medium"},"nights_out":0},{"id":18,"look":{"kind":"shell","color":"white","bulk":"medium"},"nights_out":0},{"id":19,"look":{"kind":"shell","color":"white","bulk":"medium"},"nights_out":0},{"id":20,"look":{"kind":"shell","color":"red","bulk":"medium"},"nights_out":0},{"id":21,"look":{"kind":"shell","color":"red","bulk":"medium"},"nights_out":0},{"id":22,"look":{"kind":"shell","color":"yellow","bulk":"medium"},"nights_out":0},{"id":23,"look":{"kind":"shell","color":"yellow","bulk":"medium"},"nights_out":0},{"id":24,"look":{"kind":"shell","color":"blue","bulk":"large"},"nights_out":0},{"id":25,"look":{"kind":"shell","color":"blue","bulk":"large"},"nights_out":0},null,{"id":27,"look":{"kind":"shell","color":"white","bulk":"large"},"nights_out":0},{"id":28,"look":{"kind":"shell","color":"red","bulk":"large"},"nights_out":0},{"id":29,"look":{"kind":"shell","color":"red","bulk":"large"},"nights_out":0},{"id":30,"look":{"kind":"shell","color":"yellow","bulk":"large"},"nights_out":0},{"id":31,"look":{"kind":"shell","color":"yellow","bulk":"large"},"nights_out":0},null,{"id":26,"look":{"kind":"shell","color":"white","bulk":"large"},"nights_out":0},null,null,null,null,null,null]},{"places":[{"id":0,"look":{"kind":"feather","color":"blue","bulk":"small"},"nights_out":0},{"id":1,"look":{"kind":"feather","color":"blue","bulk":"small"},"nights_out":0},{"id":2,"look":{"kind":"feather","color":"white","bulk":"small"},"nights_out":0},{"id":3,"look":{"kind":"feather","color":"white","bulk":"small"},"nights_out":0},{"id":4,"look":{"kind":"shell","color":"red","bulk":"small"},"nights_out":0},{"id":5,"look":{"kind":"shell","color":"red","bulk":"small"},"nights_out":0},{"id":6,"look":{"kind":"shell","color":"yellow","bulk":"small"},"nights_out":0},{"id":7,"look":{"kind":"shell","color":"yellow","bulk":"small"},"nights_out":0},{"id":8,"look":{"kind":"shell","color":"blue","bulk":"medium"},"nights_out":0},{"id":9,"look":{"kind":"shell","color":"blue","bulk":"medium"},"nights_out":0},{"id":10,"look":{"kind":"shell","color":"white","bulk":"medium"},"nights_out":0},{"id":11,"look":{"kind":"shell","color":"white","bulk":"medium"},"nights_out":0},{"id":12,"look":{"kind":"shell","color":"red","bulk":"medium"},"nights_out":0},{"id":13,"look":{"kind":"shell","color":"red","bulk":"medium"},"nights_out":0},{"id":14,"look":{"kind":"shell","color":"yellow","bulk":"medium"},"nights_out":0},{"id":15,"look":{"kind":"shell","color":"yellow","bulk":"medium"},"nights_out":0},{"id":16,"look":{"kind":"shell","color":"blue","bulk":"medium"},"nights_out":0},{"id":17,"look":{"kind":"shell","color":"blue","bulk":"medium"},"nights_out":0},{"id":18,"look":{"kind":"shell","color":"white","bulk":"medium"},"nights_out":0},{"id":19,"look":{"kind":"shell","color":"white","bulk":"medium"},"nights_out":0},{"id":20,"look":{"kind":"shell","color":"red","bulk":"medium"},"nights_out":0},{"id":21,"look":{"kind":"shell","color":"red","bulk":"medium"},"nights_out":0},{"id":22,"look":{"kind":"shell","color":"yellow","bulk":"medium"},"nights_out":0},{"id":23,"look":{"kind":"shell","color":"yellow","bulk":"medium"},"nights_out":0},{"id":24,"look":{"kind":"shell","color":"blue","bulk":"large"},"nights_out":0},{"id":25,"look":{"kind":"shell","color":"blue","bulk":"large"},"nights_out":0},{"id":26,"look":{"kind":"shell","color":"white","bulk":"large"},"nights_out":0},{"id":27,"look":{"kind":"shell","color":"white","bulk":"large"},"nights_out":0},{"id":28,"look":{"kind":"shell","color":"red","bulk":"large"},"nights_out":0},{"id":29,"look":{"kind":"shell","color":"red","bulk":"large"},"nights_out":0},{"id":30,"look":{"kind":"shell","color":"yellow","bulk":"large"},"nights_out":0},{"id":31,"look":{"kind":"shell","color":"yellow","bulk":"large"},"nights_out":0},null,null,null,null,null,null,null,null]}],"moves":[{"item":{"id":32,"look":{"kind":"cap","color":"green","bulk":"small"},"nights_out":0},"from":32},{"item":{"id":26,"look":{"kind":"shell","color":"white","bulk":"large"},"nights_out":0},"from":33,"to":26}]},{"grounds":[{"places":[{"id":31,"look":{"kind":"shell","color":"yellow","bulk":"large"},"nights_out":1},{"id":1,"look":{"kind":"feather","color":"blue","bulk":"small"},"nights_out":1},{"id":2,"look":{"kind":"feather","color":"white","bulk":"small"},"nights_out":1},{"id":3,"look":{"kind":"feather","color":"white","bulk":"small"},"nights_out":1},{"id":4,"look":{"kind":"shell","color":"red","bulk":"small"},"nights_out":1},{"id":5,"look":{"kind":"shell","color":"red","bulk":"small"},"nights_out":1},{"id":6,"look":{"kind":"shell","color":"yellow","bulk":"small"},"nights_out":1},{"id":7,"look":{"kind":"shell","color":"yellow","bulk":"small"},"nights_out":1},{"id":8,"look":{"kind":"shell","color":"blue","bulk":"medium"},"nights_out":1},{"id":9,"look":{"kind":"shell","color":"blue","bulk":"medium"},"nights_out":1},{"id":10,"look":{"kind":"shell","color":"white","bulk":"medium"},"nights_out":1},{"id":11,"look":{"kind":"shell","color":"white","bulk":"medium"},"nights_out":1},{"id":12,"look":{"kind":"shell","color":"red","bulk":"medium"},"nights_out":1},{"id":13,"look":{"kind":"shell","color":"red","bulk":"medium"},"nights_out":1},{"id":14,"look":{"kind":"shell","color":"yellow","bulk":"medium"},"nights_out":1},{"id":15,"look":{"kind":"shell","color":"yellow","bulk":"medium"},"nights_out":1},{"id":16,"look":{"kind":"shell","color":"blue","bulk":"medium"},"nights_out":1},{"id":17,"look":{"kind":"shell","color":"blue","bulk":"medium"},"nights_out":1},{"id":18,"look":{"kind":"shell","color":"white","bulk":"medium"},"nights_out":1},{"id":19,"look":{"kind":"shell","color":"white","bulk":"medium"},"nights_out":1},{"id":20,"look":{"kind":"shell","color":"red","bulk":"medium"},"nights_out":1},{"id":21,"look":{"kind":"shell","color":"red","bulk":"medium"},"nights_out":1},{"id":22,"look":{"kind":"shell","color":"yellow","bulk":"medium"},"nights_out":1},{"id":23,"look":{"kind":"shell","color":"yellow","bulk":"medium"},"nights_out":1},{"id":24,"look":{"kind":"shell","color":"blue","bulk":"large"},"nights_out":1},{"id":25,"look":{"kind":"shell","color":"blue","bulk":"large"},"nights_out":1},{"id":26,"look":{"kind":"shell","color":"white","bulk":"large"},"nights_out":1},{"id":27,"look":{"kind":"shell","color":"white","bulk":"large"},"nights_out":1},{"id":28,"look":{"kind":"shell","color":"red","bulk":"large"},"nights_out":1},{"id":29,"look":{"kind":"shell","color":"red","bulk":"large"},"nights_out":1},{"id":30,"look":{"kind":"shell","color":"yellow","bulk":"large"},"nights_out":1},{"id":0,"look":{"kind":"feather","color":"blue","bulk":"small"},"nights_out":1},null,null,{"id":33,"look":{"kind":"shell","color":"red","bulk":"medium"},"nights_out":0},{"id":34,"look":{"kind":"shell","color":"white","bulk":"small"},"nights_out":0},{"id":35,"look":{"kind":"berry","color":"blue","bulk":"large"},"nights_out":0},{"id":36,"look":{"kind":"cap","color":"yellow","bulk":"small"},"nights_out":0},{"id":37,"look":{"kind":"flower","color":"green","bulk":"small"},"nights_out":0},{"id":38,"look":{"kind":"shell","color":"red","bulk":"large"},"nights_out":0}]}],"moves":[]},{"grounds":[{"places":[{"id":31,"look":{"kind":"shell","color":"yellow","bulk":"large"},"nights_out":2},{"id":1,"look":{"kind":"feather","color":"blue","bulk":"small"},"nights_out":2},{"id":2,"look":{"kind":"feather","color":"white","bulk":"small"},"nights_out":2},{"id":3,"look":{"kind":"feather","color":"white","bulk":"small"},"nights_out":2},{"id":4,"look":{"kind":"shell","color":"red","bulk":"small"},"nights_out":2},{"id":5,"look":{"kind":"shell","color":"red","bulk":"small"},"nights_out":2},{"id":6,"look":{"kind":"shell","color":"yellow","bulk":"small"},"nights_out":2},{"id":7,"look":{"kind":"shell","color":"yellow","bulk":"small"},"nights_out":2},{"id":8,"look":{"kind":"shell","color":"blue","bulk":"medium"},"nights_out":2},{"id":9,"look":{"kind":"shell","color":"blue","bulk":"medium"},"nights_out":2},{"id":10,"look":{"kind":"shell","color":"white","bulk":"medium"},"nights_out":2},{"id":11,"look":{"kind":"shell","color":"white","bulk":"medium"},"nights_out":2},{"id":12,"look":{"kind":"shell","color":"red","bulk":"medium"},"nights_out":2},{"id":13,"look":{"kind":"shell","color":"red","bulk":"medium"},"nights_out":2},{"id":14,"look":{"kind":"shell","color":"yellow","bulk":"medium"},"nights_out":2},{"id":15,"look":{"kind":"shell","color":"yellow","bulk":"medium"},"nights_out":2},{"id":16,"look":{"kind":"shell","color":"blue","bulk":"medium"},"nights_out":2},{"id":17,"look":{"kind":"shell","color":"blue","bulk":"medium"},"nights_out":2},{"id":18,"look":{"kind":"shell","color":"white","bulk":"medium"},"nights_out":2},{"id":19,"look":{"kind":"shell","color":"white","bulk":"medium"},"nights_out":2},{"id":20,"look":{"kind":"shell","color":"red","bulk":"medium"},"nights_out":2},{"id":21,"look":{"kind":"shell","color":"red","bulk":"medium"},"nights_out":2},{"id":22,"look":{"kind":"shell","color":"yellow","bulk":"medium"},"nights_out":2},{"id":23,"look":{"kind":"shell","color":"yellow","bulk":"medium"},"nights_out":2},{"id":24,"look":{"kind":"shell","color":"blue","bulk":"large"},"nights_out":2},{"id":25,"look":{"kind":"shell","color":"blue","bulk":"large"},"nights_out":2},{"id":26,"look":{"kind":"shell","color":"white","bulk":"large"},"nights_out":2},{"id":27,"look":{"kind":"shell","color":"white","bulk":"large"},"nights_out":2},{"id":28,"look":{"kind":"shell","color":"red","bulk":"large"},"nights_out":2},{"id":29,"look":{"kind":"shell","color":"red","bulk":"large"},"nights_out":2},{"id":30,"look":{"kind":"shell","color":"yellow","bulk":"large"},"nights_out":2},{"id":0,"look":{"kind":"feather","color":"blue","bulk":"small"},"nights_out":2},null,null,{"id":39,"look":{"kind":"berry","color":"white","bulk":"small"},"nights_out":0},{"id":40,"look":{"kind":"cap","color":"red","bulk":"medium"},"nights_out":0},{"id":41,"look":{"kind":"shell","color":"blue","bulk":"large"},"nights_out":0},{"id":42,"look":{"kind":"berry","color":"yellow","bulk":"small"},"nights_out":0},{"id":43,"look":{"kind":"flower","color":"green","bulk":"medium"},"nights_out":0},{"id":44,"look":{"kind":"shell","color":"white","bulk":"medium"},"nights_out":0}]}],"moves":[]},{"grounds":[{"places":[{"id":31,"look":{"kind":"shell","color":"yellow","bulk":"large"},"nights_out":3},{"id":1,"look":{"kind":"feather","color":"blue","bulk":"small"},"nights_out":3},{"id":2,"look":{"kind":"feather","color":"white","bulk":"small"},"nights_out":3},{"id":3,"look":{"kind":"feather","color":"white","bulk":"small"},"nights_out":3},{"id":4,"look":{"kind":"shell","color":"red","bulk":"small"},"nights_out":3},{"id":5,"look":{"kind":"shell","color":"red","bulk":"small"},"nights_out":3},{"id":6,"look":{"kind":"shell","color":"yellow","bulk":"small"},"nights_out":3},{"id":7,"look":{"kind":"shell","color":"yellow","bulk":"small"},"nights_out":3},{"id":8,"look":{"kind":"shell","color":"blue","bulk":"medium"},"nights_out":3},{"id":9,"look":{"kind":"shell","color":"blue","bulk":"medium"},"nights_out":3},{"id":10,"look":{"kind":"shell","color":"white","bulk":"medium"},"nights_out":3},{"id":11,"look":{"kind":"shell","color":"white","bulk":"medium"},"nights_out":3},{"id":12,"look":{"kind":"shell","color":"red","bulk":"medium"},"nights_out":3},{"id":13,"look":{"kind":"shell","color":"red","bulk":"medium"},"nights_out":3},{"id":14,"look":{"kind":"shell","color":"yellow","bulk":"medium"},"nights_out":3},{"id":15,"look":{"kind":"shell","color":"yellow","bulk":"medium"},"nights_out":3},{"id":16,"look":{"kind":"shell","color":"blue","bulk":"medium"},"nights_out":3},{"id":17,"look":{"kind":"shell","color":"blue","bulk":"medium"},"nights_out":3},{"id":18,"look":{"kind":"shell","color":"white","bulk":"medium"},"nights_out":3},{"id":19,"look":{"kind":"shell","color":"white","bulk":"medium"},"nights_out":3},{"id":20,"look":{"kind":"shell","color":"red","bulk":"medium"},"nights_out":3},{"id":21,"look":{"kind":"shell","color":"red","bulk":"medium"},"nights_out":3},{"id":22,"look":{"kind":"shell","color":"yellow","bulk":"medium"},"nights_out":3},{"id":23,"look":{"kind":"shell","color":"yellow","bulk":"medium"},"nights_out":3},{"id":24,"look":{"kind":"shell","color":"blue","bulk":"large"},"nights_out":3},{"id":25,"look":{"kind":"shell","color":"blue","bulk":"large"},"nights_out":3},{"id":26,"look":{"kind":"shell","color":"white","bulk":"large"},"nights_out":3},{"id":27,"look":{"kind":"shell","color":"white","bulk":"large"},"nights_out":3},{"id":28,"look":{"kind":"shell","color":"red","bulk":"large"},"nights_out":3},{"id":29,"look":{"kind":"shell","color":"red","bulk":"large"},"nights_out":3},{"id":30,"look":{"kind":"shell","color":"yellow","bulk":"large"},"nights_out":3},{"id":0,"look":{"kind":"feather","color":"blue","bulk":"small"},"nights_out":3},null,null,{"id":45,"look":{"kind":"feather","color":"yellow","bulk":"medium"},"nights_out":0},{"id":46,"look":{"kind":"shell","color":"blue","bulk":"large"},"nights_out":0},{"id":47,"look":{"kind":"feather","color":"white","bulk":"medium"},"nights_out":0},{"id":48,"look":{"kind":"berry","color":"red","bulk":"medium"},"nights_out":0},{"id":49,"look":{"kind":"flower","color":"red","bulk":"medium"},"nights_out":0},{"id":50,"look":{"kind":"feather","color":"green","bulk":"large"},"nights_out":0}]}],"moves":[]},{"grounds":[{"places":[{"id":31,"look":{"kind":"shell","color":"yellow","bulk":"large"},"nights_out":4},{"id":1,"look":{"kind":"feather","color":"blue","bulk":"small"},"nights_out":4},{"id":2,"look":{"kind":"feather","color":"white","bulk":"small"},"nights_out":4},{"id":3,"look":{"kind":"feather","color":"white","bulk":"small"},"nights_out":4},{"id":4,"look":{"kind":"shell","color":"red","bulk":"small"},"nights_out":4},{"id":5,"look":{"kind":"shell","color":"red","bulk":"small"},"nights_out":4},{"id":6,"look":{"kind":"shell","color":"yellow","bulk":"small"},"nights_out":4},{"id":7,"look":{"kind":"shell","color":"yellow","bulk":"small"},"nights_out":4},{"id":8,"look":{"kind":"shell","color":"blue","bulk":"medium"},"nights_out":4},{"id":9,"look":{"kind":"shell","color":"blue","bulk":"medium"},"nights_out":4},{"id":10,"look":{"kind":"shell","color":"white","bulk":"medium"},"nights_out":4},{"id":11,"look":{"kind":"shell","color":"white","bulk":"medium"},"nights_out":4},{"id":12,"look":{"kind":"shell","color":"red","bulk":"medium"},"nights_out":4},{"id":13,"look":{"kind":"shell","color":"red","bulk":"medium"},"nights_out":4},{"id":14,"look":{"kind":"shell","color":"yellow","bulk":"medium"},"nights_out":4},{"id":15,"look":{"kind":"shell","color":"yellow","bulk":"medium"},"nights_out":4},{"id":16,"look":{"kind":"shell","color":"blue","bulk":"medium"},"nights_out":4},{"id":17,"look":{"kind":"shell","color":"blue","bulk":"medium"},"nights_out":4},{"id":18,"look":{"kind":"shell","color":"white","bulk":"medium"},"nights_out":4},{"id":19,"look":{"kind":"shell","color":"white","bulk":"medium"},"nights_out":4},{"id":20,"look":{"kind":"shell","color":"red","bulk":"medium"},"nights_out":4},{"id":21,"look":{"kind":"shell","color":"red","bulk":"medium"},"nights_out":4},{"id":22,"look":{"kind":"shell","color":"yellow","bulk":"medium"},"nights_out":4},{"id":23,"look":{"kind":"shell","color":"yellow","bulk":"medium"},"nights_out":4},{"id":24,"look":{"kind":"shell","color":"blue","bulk":"large"},"nights_out":4},{"id":25,"look":{"kind":"shell","color":"blue","bulk":"large"},"nights_out":4},{"id":26,"look":{"kind":"shell","color":"white","bulk":"large"},"nights_out":4},{"id":27,"look":{"kind":"shell","color":"white","bulk":"large"},"nights_out":4},{"id":28,"look":{"kind":"shell","color":"red","bulk":"large"},"nights_out":4},{"id":29,"look":{"kind":"shell","color":"red","bulk":"large"},"nights_out":4},{"id":30,"look":{"kind":"shell","color":"yellow","bulk":"large"},"nights_out":4},{"id":0,"look":{"kind":"feather","color":"blue","bulk":"small"},"nights_out":4},null,null,{"id":51,"look":{"kind":"shell","color":"blue","bulk":"small"},"nights_out":0},{"id":52,"look":{"kind":"berry","color":"green","bulk":"small"},"nights_out":0},{"id":53,"look":{"kind":"cap","color":"white","bulk":"small"},"nights_out":0},{"id":54,"look":{"kind":"berry","color":"red","bulk":"small"},"nights_out":0},{"id":55,"look":{"kind":"shell","color":"yellow","bulk":"small"},"nights_out":0},{"id":56,"look":{"kind":"cap","color":"green","bulk":"large"},"nights_out":0}]}],"moves":[]},{"grounds":[{"places":[{"id":31,"look":{"kind":"shell","color":"yellow","bulk":"large"},"nights_out":5},{"id":1,"look":{"kind":"feather","color":"blue","bulk":"small"},"nights_out":5},{"id":10,"look":{"kind":"shell","color":"white","bulk":"medium"},"nights_out":5},{"id":3,"look":{"kind":"feather","color":"white","bulk":"small"},"nights_out":5},{"id":4,"look":{"kind":"shell","color":"red","bulk":"small"},"nights_out":5},{"id":5,"look":{"kind":"shell","color":"red","bulk":"small"},"nights_out":5},{"id":6,"look":{"kind":"shell","color":"yellow","bulk":"small"},"nights_out":5},{"id":24,"look":{"kind":"shell","color":"blue","bulk":"large"},"nights_out":5},{"id":8,"look":{"kind":"shell","color":"blue","bulk":"medium"},"nights_out":5},{"id":9,"look":{"kind":"shell","color":"blue","bulk":"medium"},"nights_out":5},{"id":2,"look":{"kind":"feather","color":"white","bulk":"small"},"nights_out":5},{"id":11,"look":{"kind":"shell","color":"white","bulk":"medium"},"nights_out":5},{"id":12,"look":{"kind":"shell","color":"red","bulk":"medium"},"nights_out":5},{"id":13,"look":{"kind":"shell","color":"red","bulk":"medium"},"nights_out":5},{"id":14,"look":{"kind":"shell","color":"yellow","bulk":"medium"},"nights_out":5},{"id":15,"look":{"kind":"shell","color":"yellow","bulk":"medium"},"nights_out":5},{"id":16,"look":{"kind":"shell","color":"blue","bulk":"medium"},"nights_out":5},{"id":17,"look":{"kind":"shell","color":"blue","bulk":"medium"},"nights_out":5},{"id":18,"look":{"kind":"shell","color":"white","bulk":"medium"},"nights_out":5},{"id":19,"look":{"kind":"shell","color":"white","bulk":"medium"},"nights_out":5},{"id":20,"look":{"kind":"shell","color":"red","bulk":"medium"},"nights_out":5},{"id":21,"look":{"kind":"shell","color":"red","bulk":"medium"},"nights_out":5},{"id":22,"look":{"kind":"shell","color":"yellow","bulk":"medium"},"nights_out":5},{"id":23,"look":{"kind":"shell","color":"yellow","bulk":"medium"},"nights_out":5},{"id":7,"look":{"kind":"shell","color":"yellow","bulk":"small"},"nights_out":5},{"id":25,"look":{"kind":"shell","color":"blue","bulk":"large"},"nights_out":5},{"id":26,"look":{"kind":"shell","color":"white","bulk":"large"},"nights_out":5},{"id":27,"look":{"kind":"shell","color":"white","bulk":"large"},"nights_out":5},{"id":28,"look":{"kind":"shell","color":"red","bulk":"large"},"nights_out":5},{"id":29,"look":{"kind":"shell","color":"red","bulk":"large"},"nights_out":5},{"id":30,"look":{"kind":"shell","color":"yellow","bulk":"large"},"nights_out":5},{"id":0,"look":{"kind":"feather","color":"blue","bulk":"small"},"nights_out":5},null,null,{"id":57,"look":{"kind":"shell","color":"yellow","bulk":"large"},"nights_out":0},{"id":58,"look":{"kind":"berry","color":"white","bulk":"small"},"nights_out":0},{"id":59,"look":{"kind":"shell","color":"blue","bulk":"small"},"nights_out":0},{"id":60,"look":{"kind":"shell","color":"green","bulk":"large"},"nights_out":0},{"id":61,"look":{"kind":"feather","color":"red","bulk":"large"},"nights_out":0},{"id":62,"look":{"kind":"cap","color":"green","bulk":"small"},"nights_out":0}]}],"moves":[]},{"grounds":[{"places":[{"id":31,"look":{"kind":"shell","color":"yellow","bulk":"large"},"nights_out":6},{"id":1,"look":{"kind":"feather","color":"blue","bulk":"small"},"nights_out":6},{"id":10,"look":{"kind":"shell","color":"white","bulk":"medium"},"nights_out":6},{"id":3,"look":{"kind":"feather","color":"white","bulk":"small"},"nights_out":6},{"id":4,"look":{"kind":"shell","color":"red","bulk":"small"},"nights_out":6},{"id":5,"look":{"kind":"shell","color":"red","bulk":"small"},"nights_out":6},{"id":6,"look":{"kind":"shell","color":"yellow","bulk":"small"},"nights_out":6},{"id":24,"look":{"kind":"shell","color":"blue","bulk":"large"},"nights_out":6},{"id":8,"look":{"kind":"shell","color":"blue","bulk":"medium"},"nights_out":6},{"id":9,"look":{"kind":"shell","color":"blue","bulk":"medium"},"nights_out":6},{"id":2,"look":{"kind":"feather","color":"white","bulk":"small"},"nights_out":6},{"id":11,"look":{"kind":"shell","color":"white","bulk":"medium"},"nights_out":6},{"id":12,"look":{"kind":"shell","color":"red","bulk":"medium"},"nights_out":6},{"id":13,"look":{"kind":"shell","color":"red","bulk":"medium"},"nights_out":6},{"id":14,"look":{"kind":"shell","color":"yellow","bulk":"medium"},"nights_out":6},{"id":15,"look":{"kind":"shell","color":"yellow","bulk":"medium"},"nights_out":6},{"id":16,"look":{"kind":"shell","color":"blue","bulk":"medium"},"nights_out":6},{"id":17,"look":{"kind":"shell","color":"blue","bulk":"medium"},"nights_out":6},{"id":18,"look":{"kind":"shell","color":"white","bulk":"medium"},"nights_out":6},{"id":19,"look":{"kind":"shell","color":"white","bulk":"medium"},"nights_out":6},{"id":20,"look":{"kind":"shell","color":"red","bulk":"medium"},"nights_out":6},{"id":21,"look":{"kind":"shell","color":"red","bulk":"medium"},"nights_out":6},{"id":22,"look":{"kind":"shell","color":"yellow","bulk":"medium"},"nights_out":6},{"id":23,"look":{"kind":"shell","color":"yellow","bulk":"medium"},"nights_out":6},{"id":7,"look":{"kind":"shell","color":"yellow","bulk":"small"},"nights_out":6},{"id":25,"look":{"kind":"shell","color":"blue","bulk":"large"},"nights_out":6},{"id":26,"look":{"kind":"shell","color":"white","bulk":"large"},"nights_out":6},{"id":27,"look":{"kind":"shell","color":"white","bulk":"large"},"nights_out":6},{"id":28,"look":{"kind":"shell","color":"red","bulk":"large"},"nights_out":6},{"id":29,"look":{"kind":"shell","color":"red","bulk":"large"},"nights_out":6},{"id":30,"look":{"kind":"shell","color":"yellow","bulk":"large"},"nights_out":6},{"id":0,"look":{"kind":"feather","color":"blue","bulk":"small"},"nights_out":6},null,null,{"id":63,"look":{"kind":"berry","color":"blue","bulk":"small"},"nights_out":0},{"id":64,"look":{"kind":"feather","color":"yellow","bulk":"medium"},"nights_out":0},{"id":65,"look":{"kind":"berry","color":"red","bulk":"medium"},"nights_out":0},{"id":66,"look":{"kind":"berry","color":"green","bulk":"large"},"nights_out":0},{"id":67,"look":{"kind":"feather","color":"white","bulk":"large"},"nights_out":0},{"id":68,"look":{"kind":"berry","color":"blue","bulk":"small"},"nights_out":0}]}],"moves":[]},{"grounds":[{"places":[{"id":31,"look":{"kind":"shell","color":"yellow","bulk":"large"},"nights_out":7},{"id":1,"look":{"kind":"feather","color":"blue","bulk":"small"},"nights_out":7},{"id":10,"look":{"kind":"shell","color":"white","bulk":"medium"},"nights_out":7},{"id":3,"look":{"kind":"feather","color":"white","bulk":"small"},"nights_out":7},{"id":4,"look":{"kind":"shell","color":"red","bulk":"small"},"nights_out":7},{"id":5,"look":{"kind":"shell","color":"red","bulk":"small"},"nights_out":7},{"id":6,"look":{"kind":"shell","color":"yellow","bulk":"small"},"nights_out":7},{"id":24,"look":{"kind":"shell","color":"blue","bulk":"large"},"nights_out":7},{"id":8,"look":{"kind":"shell","color":"blue","bulk":"medium"},"nights_out":7},{"id":9,"look":{"kind":"shell","color":"blue","bulk":"medium"},"nights_out":7},{"id":2,"look":{"kind":"feather","color":"white","bulk":"small"},"nights_out":7},{"id":11,"look":{"kind":"shell","color":"white","bulk":"medium"},"nights_out":7},{"id":12,"look":{"kind":"shell","color":"red","bulk":"medium"},"nights_out":7},{"id":13,"look":{"kind":"shell","color":"red","bulk":"medium"},"nights_out":7},{"id":14,"look":{"kind":"shell","color":"yellow","bulk":"medium"},"nights_out":7},{"id":15,"look":{"kind":"shell","color":"yellow","bulk":"medium"},"nights_out":7},{"id":16,"look":{"kind":"shell","color":"blue","bulk":"medium"},"nights_out":7},{"id":17,"look":{"kind":"shell","color":"blue","bulk":"medium"},"nights_out":7},{"id":18,"look":{"kind":"shell","color":"white","bulk":"medium"},"nights_out":7},{"id":19,"look":{"kind":"shell","color":"white","bulk":"medium"},"nights_out":7},{"id":20,"look":{"kind":"shell","color":"red","bulk":"medium"},"nights_out":7},{"id":21,"look":{"kind":"shell","color":"red","bulk":"medium"},"nights_out":7},{"id":22,"look":{"kind":"shell","color":"yellow","bulk":"medium"},"nights_out":7},{"id":23,"look":{"kind":"shell","color":"yellow","bulk":"medium"},"nights_out":7},{"id":7,"look":{"kind":"shell","color":"yellow","bulk":"small"},"nights_out":7},{"id":25,"look":{"kind":"shell","color":"blue","bulk":"large"},"nights_out":7},{"id":26,"look":{"kind":"shell","color":"white","bulk":"large"},"nights_out":7},{"id":27,"look":{"kind":"shell","color":"white","bulk":"large"},"nights_out":7},{"id":28,"look":{"kind":"shell","color":"red","bulk":"large"},"nights_out":7},{"id":29,"look":{"kind":"shell","color":"red","bulk":"large"},"nights_out":7},{"id":30,"look":{"kind":"shell","color":"yellow","bulk":"large"},"nights_out":7},{"id":0,"look":{"kind":"feather","color":"blue","bulk":"small"},"nights_out":7},null,null,{"id":69,"look":{"kind":"flower","color":"green","bulk":"small"},"nights_out":0},{"id":70,"look":{"kind":"flower","color":"red","bulk":"large"},"nights_out":0},{"id":71,"look":{"kind":"flower","color":"yellow","bulk":"small"},"nights_out":0},{"id":72,"look":{"kind":"flower","color":"blue","bulk":"large"},"nights_out":0},{"id":73,"look":{"kind":"flower","color":"red","bulk":"large"},"nights_out":0},{"id":74,"look":{"kind":"cap","color":"white","bulk":"medium"},"nights_out":0}]}],"moves":[]},{"grounds":[{"places":[{"id":31,"look":{"kind":"shell","color":"yellow","bulk":"large"},"nights_out":8},{"id":1,"look":{"kind":"feather","color":"blue","bulk":"small"},"nights_out":8},{"id":10,"look":{"kind":"shell","color":"white","bulk":"medium"},"nights_out":8},{"id":3,"look":{"kind":"feather","color":"white","bulk":"small"},"nights_out":8},{"id":4,"look":{"kind":"shell","color":"red","bulk":"small"},"nights_out":8},{"id":5,"look":{"kind":"shell","color":"red","bulk":"small"},"nights_out":8},{"id":6,"look":{"kind":"shell","color":"yellow","bulk":"small"},"nights_out":8},{"id":24,"look":{"kind":"shell","color":"blue","bulk":"large"},"nights_out":8},{"id":8,"look":{"kind":"shell","color":"blue","bulk":"medium"},"nights_out":8},{"id":9,"look":{"kind":"shell","color":"blue","bulk":"medium"},"nights_out":8},{"id":2,"look":{"kind":"feather","color":"white","bulk":"small"},"nights_out":8},{"id":11,"look":{"kind":"shell","color":"white","bulk":"medium"},"nights_out":8},{"id":12,"look":{"kind":"shell","color":"red","bulk":"medium"},"nights_out":8},{"id":13,"look":{"kind":"shell","color":"red","bulk":"medium"},"nights_out":8},{"id":14,"look":{"kind":"shell","color":"yellow","bulk":"medium"},"nights_out":8},{"id":15,"look":{"kind":"shell","color":"yellow","bulk":"medium"},"nights_out":8},{"id":16,"look":{"kind":"shell","color":"blue","bulk":"medium"},"nights_out":8},{"id":17,"look":{"kind":"shell","color":"blue","bulk":"medium"},"nights_out":8},{"id":18,"look":{"kind":"shell","color":"white","bulk":"medium"},"nights_out":8},{"id":19,"look":{"kind":"shell","color":"white","bulk":"medium"},"nights_out":8},{"id":20,"look":{"kind":"shell","color":"red","bulk":"medium"},"nights_out":8},{"id":21,"look":{"kind":"shell","color":"red","bulk":"medium"},"nights_out":8},{"id":22,"look":{"kind":"shell","color":"yellow","bulk":"medium"},"nights_out":8},{"id":23,"look":{"kind":"shell","color":"yellow","bulk":"medium"},"nights_out":8},{"id":7,"look":{"kind":"shell","color":"yellow","bulk":"small"},"nights_out":8},{"id":25,"look":{"kind":"shell","color":"blue","bulk":"large"},"nights_out":8},{"id":26,"look":{"kind":"shell","color":"white","bulk":"large"},"nights_out":8},{"id":27,"look":{"kind":"shell","color":"white","bulk":"large"},"nights_out":8},{"id":28,"look":{"kind":"shell","color":"red","bulk":"large"},"nights_out":8},{"id":29,"look":{"kind":"shell","color":"red","bulk":"large"},"nights_out":8},{"id":30,"look":{"kind":"shell","color":"yellow","bulk":"large"},"nights_out":8},{"id":0,"look":{"kind":"feather","color":"blue","bulk":"small"},"nights_out":8},null,null,{"id":75,"look":{"kind":"feather","color":"blue","bulk":"large"},"nights_out":0},{"id":76,"look":{"kind":"cap","color":"green","bulk":"small"},"nights_out":0},{"id":77,"look":{"kind":"cap","color":"green","bulk":"medium"},"nights_out":0},{"id":78,"look":{"kind":"feather","color":"red","bulk":"medium"},"nights_out":0},{"id":79,"look":{"kind":"flower","color":"white","bulk":"medium"},"nights_out":0},{"id":80,"look":{"kind":"feather","color":"yellow","bulk":"large"},"nights_out":0}]}],"moves":[]}],"heap":[{"id":32,"look":{"kind":"cap","color":"green","bulk":"small"},"nights_out":0}],"apprentices":[{"who":"pip","visits":[{"day":2,"display":[{"kind":"feather","color":"blue","bulk":"small"},{"kind":"feather","color":"blue","bulk":"small"},{"kind":"feather","color":"white","bulk":"small"},{"kind":"feather","color":"white","bulk":"small"},{"kind":"shell","color":"red","bulk":"small"},{"kind":"shell","color":"red","bulk":"small"},{"kind":"shell","color":"yellow","bulk":"small"},{"kind":"shell","color":"yellow","bulk":"small"},{"kind":"shell","color":"blue","bulk":"medium"},{"kind":"shell","color":"blue","bulk":"medium"},{"kind":"shell","color":"white","bulk":"medium"},{"kind":"shell","color":"white","bulk":"medium"},{"kind":"shell","color":"red","bulk":"medium"},{"kind":"shell","color":"red","bulk":"medium"},{"kind":"shell","color":"yellow","bulk":"medium"},{"kind":"shell","color":"yellow","bulk":"medium"},{"kind":"shell","color":"blue","bulk":"medium"},{"kind":"shell","color":"blue","bulk":"medium"},{"kind":"shell","color":"white","bulk":"medium"},{"kind":"shell","color":"white","bulk":"medium"},{"kind":"shell","color":"red","bulk":"medium"},{"kind":"shell","color":"red","bulk":"medium"},{"kind":"shell","color":"yellow","bulk":"medium"},{"kind":"shell","color":"yellow","bulk":"medium"},{"kind":"shell","color":"blue","bulk":"large"},{"kind":"shell","color":"blue","bulk":"large"},{"kind":"shell","color":"white","bulk":"large"},{"kind":"shell","color":"white","bulk":"large"},{"kind":"shell","color":"red","bulk":"large"},{"kind":"shell","color":"red","bulk":"large"},{"kind":"shell","color":"yellow","bulk":"large"},{"kind":"shell","color":"yellow","bulk":"large"}]},{"day":4,"display":[{"kind":"shell","color":"yellow","bulk":"large"},{"kind":"feather","color":"blue","bulk":"small"},{"kind":"feather","color":"white","bulk":"small"},{"kind":"feather","color":"white","bulk":"small"},{"kind":"shell","color":"red","bulk":"small"},{"kind":"shell","color":"red","bulk":"small"},{"kind":"shell","color":"yellow","bulk":"small"},{"kind":"shell","color":"yellow","bulk":"small"},{"kind":"shell","color":"blue","bulk":"medium"},{"kind":"shell","color":"blue","bulk":"medium"},{"kind":"shell","color":"white","bulk":"medium"},{"kind":"shell","color":"white","bulk":"medium"},{"kind":"shell","color":"red","bulk":"medium"},{"kind":"shell","color":"red","bulk":"medium"},{"kind":"shell","color":"yellow","bulk":"medium"},{"kind":"shell","color":"yellow","bulk":"medium"},{"kind":"shell","color":"blue","bulk":"medium"},{"kind":"shell","color":"blue","bulk":"medium"},{"kind":"shell","color":"white","bulk":"medium"},{"kind":"shell","color":"white","bulk":"medium"},{"kind":"shell","color":"red","bulk":"medium"},{"kind":"shell","color":"red","bulk":"medium"},{"kind":"shell","color":"yellow","bulk":"medium"},{"kind":"shell","color":"yellow","bulk":"medium"},{"kind":"shell","color":"blue","bulk":"large"},{"kind":"shell","color":"blue","bulk":"large"},{"kind":"shell","color":"white","bulk":"large"},{"kind":"shell","color":"white","bulk":"large"},{"kind":"shell","color":"red","bulk":"large"},{"kind":"shell","color":"red","bulk":"large"},{"kind":"shell","color":"yellow","bulk":"large"},{"kind":"feather","color":"blue","bulk":"small"}]},{"day":6,"display":[{"kind":"shell","color":"yellow","bulk":"large"},{"kind":"feather","color":"blue","bulk":"small"},{"kind":"feather","color":"white","bulk":"small"},{"kind":"feather","color":"white","bulk":"small"},{"kind":"shell","color":"red","bulk":"small"},{"kind":"shell","color":"red","bulk":"small"},{"kind":"shell","color":"yellow","bulk":"small"},{"kind":"shell","color":"yellow","bulk":"small"},{"kind":"shell","color":"blue","bulk":"medium"},{"kind":"shell","color":"blue","bulk":"medium"},{"kind":"shell","color":"white","bulk":"medium"},{"kind":"shell","color":"white","bulk":"medium"},{"kind":"shell","color":"red","bulk":"medium"},{"kind":"shell","color":"red","bulk":"medium"},{"kind":"shell","color":"yellow","bulk":"medium"},{"kind":"shell","color":"yellow","bulk":"medium"},{"kind":"shell","color":"blue","bulk":"medium"},{"kind":"shell","color":"blue","bulk":"medium"},{"kind":"shell","color":"white","bulk":"medium"},{"kind":"shell","color":"white","bulk":"medium"},{"kind":"shell","color":"red","bulk":"medium"},{"kind":"shell","color":"red","bulk":"medium"},{"kind":"shell","color":"yellow","bulk":"medium"},{"kind":"shell","color":"yellow","bulk":"medium"},{"kind":"shell","color":"blue","bulk":"large"},{"kind":"shell","color":"blue","bulk":"large"},{"kind":"shell","color":"white","bulk":"large"},{"kind":"shell","color":"white","bulk":"large"},{"kind":"shell","color":"red","bulk":"large"},{"kind":"shell","color":"red","bulk":"large"},{"kind":"shell","color":"yellow","bulk":"large"},{"kind":"feather","color":"blue","bulk":"small"}]},{"day":8,"display":[{"kind":"shell","color":"yellow","bulk":"large"},{"kind":"feather","color":"blue","bulk":"small"},{"kind":"shell","color":"white","bulk":"medium"},{"kind":"feather","color":"white","bulk":"small"},{"kind":"shell","color":"red","bulk":"small"},{"kind":"shell","color":"red","bulk":"small"},{"kind":"shell","color":"yellow","bulk":"small"},{"kind":"shell","color":"blue","bulk":"large"},{"kind":"shell","color":"blue","bulk":"medium"},{"kind":"shell","color":"blue","bulk":"medium"},{"kind":"feather","color":"white","bulk":"small"},{"kind":"shell","color":"white","bulk":"medium"},{"kind":"shell","color":"red","bulk":"medium"},{"kind":"shell","color":"red","bulk":"medium"},{"kind":"shell","color":"yellow","bulk":"medium"},{"kind":"shell","color":"yellow","bulk":"medium"},{"kind":"shell","color":"blue","bulk":"medium"},{"kind":"shell","color":"blue","bulk":"medium"},{"kind":"shell","color":"white","bulk":"medium"},{"kind":"shell","color":"white","bulk":"medium"},{"kind":"shell","color":"red","bulk":"medium"},{"kind":"shell","color":"red","bulk":"medium"},{"kind":"shell","color":"yellow","bulk":"medium"},{"kind":"shell","color":"yellow","bulk":"medium"},{"kind":"shell","color":"yellow","bulk":"small"},{"kind":"shell","color":"blue","bulk":"large"},{"kind":"shell","color":"white","bulk":"large"},{"kind":"shell","color":"white","bulk":"large"},{"kind":"shell","color":"red","bulk":"large"},{"kind":"shell","color":"red","bulk":"large"},{"kind":"shell","color":"yellow","bulk":"large"},{"kind":"feather","color":"blue","bulk":"small"}]},{"day":10,"display":[{"kind":"shell","color":"yellow","bulk":"large"},{"kind":"feather","color":"blue","bulk":"small"},{"kind":"shell","color":"white","bulk":"medium"},{"kind":"feather","color":"white","bulk":"small"},{"kind":"shell","color":"red","bulk":"small"},{"kind":"shell","color":"red","bulk":"small"},{"kind":"shell","color":"yellow","bulk":"small"},{"kind":"shell","color":"blue","bulk":"large"},{"kind":"shell","color":"blue","bulk":"medium"},{"kind":"shell","color":"blue","bulk":"medium"},{"kind":"feather","color":"white","bulk":"small"},{"kind":"shell","color":"white","bulk":"medium"},{"kind":"shell","color":"red","bulk":"medium"},{"kind":"shell","color":"red","bulk":"medium"},{"kind":"shell","color":"yellow","bulk":"medium"},{"kind":"shell","color":"yellow","bulk":"medium"},{"kind":"shell","color":"blue","bulk":"medium"},{"kind":"shell","color":"blue","bulk":"medium"},{"kind":"shell","color":"white","bulk":"medium"},{"kind":"shell","color":"white","bulk":"medium"},{"kind":"shell","color":"red","bulk":"medium"},{"kind":"shell","color":"red","bulk":"medium"},{"kind":"shell","color":"yellow","bulk":"medium"},{"kind":"shell","color":"yellow","bulk":"medium"},{"kind":"shell","color":"yellow","bulk":"small"},{"kind":"shell","color":"blue","bulk":"large"},{"kind":"shell","color":"white","bulk":"large"},{"kind":"shell","color":"white","bulk":"large"},{"kind":"shell","color":"red","bulk":"large"},{"kind":"shell","color":"red","bulk":"large"},{"kind":"shell","color":"yellow","bulk":"large"},{"kind":"feather","color":"blue","bulk":"small"}]}],"practice":[{"kind":"shell","color":"yellow","bulk":"large"},{"kind":"feather","color":"blue","bulk":"small"},{"kind":"shell","color":"white","bulk":"medium"},{"kind":"feather","color":"white","bulk":"small"},{"kind":"shell","color":"red","bulk":"small"},{"kind":"shell","color":"red","bulk":"small"},{"kind":"shell","color":"yellow","bulk":"small"},{"kind":"shell","color":"blue","bulk":"large"},{"kind":"shell","color":"blue","bulk":"medium"},{"kind":"shell","color":"blue","bulk":"medium"},{"kind":"feather","color":"white","bulk":"small"},{"kind":"shell","color":"white","bulk":"medium"},{"kind":"shell","color":"red","bulk":"medium"},{"kind":"shell","color":"red","bulk":"medium"},{"kind":"shell","color":"yellow","bulk":"medium"},{"kind":"shell","color":"yellow","bulk":"medium"},{"kind":"shell","color":"blue","bulk":"medium"},{"kind":"shell","color":"blue","bulk":"medium"},{"kind":"shell","color":"white","bulk":"medium"},{"kind":"shell","color":"white","bulk":"medium"},{"kind":"shell","color":"red","bulk":"medium"},{"kind":"shell","color":"red","bulk":"medium"},{"kind":"shell","color":"yellow","bulk":"medium"},{"kind":"shell","color":"yellow","bulk":"medium"},{"kind":"shell","color":"yellow","bulk":"small"},{"kind":"shell","color":"blue","bulk":"large"},{"kind":"shell","color":"white","bulk":"large"},{"kind":"shell","color":"white","bulk":"large"},{"kind":"shell","color":"red","bulk":"large"},{"kind":"shell","color":"red","bulk":"large"},{"kind":"shell","color":"yellow","bulk":"large"},{"kind":"feather","color":"blue","bulk":"small"}]},{"who":"tuck","visits":[{"day":3,"display":[{"kind":"shell","color":"yellow","bulk":"large"},{"kind":"feather","color":"blue","bulk":"small"},{"kind":"feather","color":"white","bulk":"small"},{"kind":"feather","color":"white","bulk":"small"},{"kind":"shell","color":"red","bulk":"small"},{"kind":"shell","color":"red","bulk":"small"},{"kind":"shell","color":"yellow","bulk":"small"},{"kind":"shell","color":"yellow","bulk":"small"},{"kind":"shell","color":"blue","bulk":"medium"},{"kind":"shell","color":"blue","bulk":"medium"},{"kind":"shell","color":"white","bulk":"medium"},{"kind":"shell","color":"white","bulk":"medium"},{"kind":"shell","color":"red","bulk":"medium"},{"kind":"shell","color":"red","bulk":"medium"},{"kind":"shell","color":"yellow","bulk":"medium"},{"kind":"shell","color":"yellow","bulk":"medium"},{"kind":"shell","color":"blue","bulk":"medium"},{"kind":"shell","color":"blue","bulk":"medium"},{"kind":"shell","color":"white","bulk":"medium"},{"kind":"shell","color":"white","bulk":"medium"},{"kind":"shell","color":"red","bulk":"medium"},{"kind":"shell","color":"red","bulk":"medium"},{"kind":"shell","color":"yellow","bulk":"medium"},{"kind":"shell","color":"yellow","bulk":"medium"},{"kind":"shell","color":"blue","bulk":"large"},{"kind":"shell","color":"blue","bulk":"large"},{"kind":"shell","color":"white","bulk":"large"},{"kind":"shell","color":"white","bulk":"large"},{"kind":"shell","color":"red","bulk":"large"},{"kind":"shell","color":"red","bulk":"large"},{"kind":"shell","color":"yellow","bulk":"large"},{"kind":"feather","color":"blue","bulk":"small"}]},{"day":7,"display":[{"kind":"shell","color":"yellow","bulk":"large"},{"kind":"feather","color":"blue","bulk":"small"},{"kind":"shell","color":"white","bulk":"medium"},{"kind":"feather","color":"white","bulk":"small"},{"kind":"shell","color":"red","bulk":"small"},{"kind":"shell","color":"red","bulk":"small"},{"kind":"shell","color":"yellow","bulk":"small"},{"kind":"shell","color":"blue","bulk":"large"},{"kind":"shell","color":"blue","bulk":"medium"},{"kind":"shell","color":"blue","bulk":"medium"},{"kind":"feather","color":"white","bulk":"small"},{"kind":"shell","color":"white","bulk":"medium"},{"kind":"shell","color":"red","bulk":"medium"},{"kind":"shell","color":"red","bulk":"medium"},{"kind":"shell","color":"yellow","bulk":"medium"},{"kind":"shell","color":"yellow","bulk":"medium"},{"kind":"shell","color":"blue","bulk":"medium"},{"kind":"shell","color":"blue","bulk":"medium"},{"kind":"shell","color":"white","bulk":"medium"},{"kind":"shell","color":"white","bulk":"medium"},{"kind":"shell","color":"red","bulk":"medium"},{"kind":"shell","color":"red","bulk":"medium"},{"kind":"shell","color":"yellow","bulk":"medium"},{"kind":"shell","color":"yellow","bulk":"medium"},{"kind":"shell","color":"yellow","bulk":"small"},{"kind":"shell","color":"blue","bulk":"large"},{"kind":"shell","color":"white","bulk":"large"},{"kind":"shell","color":"white","bulk":"large"},{"kind":"shell","color":"red","bulk":"large"},{"kind":"shell","color":"red","bulk":"large"},{"kind":"shell","color":"yellow","bulk":"large"},{"kind":"feather","color":"blue","bulk":"small"}]}],"practice":[{"kind":"shell","color":"yellow","bulk":"large"},{"kind":"feather","color":"blue","bulk":"small"},{"kind":"shell","color":"white","bulk":"medium"},{"kind":"feather","color":"white","bulk":"small"},{"kind":"shell","color":"red","bulk":"small"},{"kind":"shell","color":"red","bulk":"small"},{"kind":"shell","color":"yellow","bulk":"small"},{"kind":"shell","color":"blue","bulk":"large"},{"kind":"shell","color":"blue","bulk":"medium"},{"kind":"shell","color":"blue","bulk":"medium"},{"kind":"feather","color":"white","bulk":"small"},{"kind":"shell","color":"white","bulk":"medium"},{"kind":"shell","color":"red","bulk":"medium"},{"kind":"shell","color":"red","bulk":"medium"},{"kind":"shell","color":"yellow","bulk":"medium"},{"kind":"shell","color":"yellow","bulk":"medium"},{"kind":"shell","color":"blue","bulk":"medium"},{"kind":"shell","color":"blue","bulk":"medium"},{"kind":"shell","color":"white","bulk":"medium"},{"kind":"shell","color":"white","bulk":"medium"},{"kind":"shell","color":"red","bulk":"medium"},{"kind":"shell","color":"red","bulk":"medium"},{"kind":"shell","color":"yellow","bulk":"medium"},{"kind":"shell","color":"yellow","bulk":"medium"},{"kind":"shell","color":"yellow","bulk":"small"},{"kind":"shell","color":"blue","bulk":"large"},{"kind":"shell","color":"white","bulk":"large"},{"kind":"shell","color":"white","bulk":"large"},{"kind":"shell","color":"red","bulk":"large"},{"kind":"shell","color":"red","bulk":"large"},{"kind":"shell","color":"yellow","bulk":"large"},{"kind":"feather","color":"blue","bulk":"small"}]},{"who":"wisp","visits":[{"day":8,"display":[{"kind":"shell","color":"yellow","bulk":"large"},{"kind":"feather","color":"blue","bulk":"small"},{"kind":"shell","color":"white","bulk":"medium"},{"kind":"feather","color":"white","bulk":"small"},{"kind":"shell","color":"red","bulk":"small"},{"kind":"shell","color":"red","bulk":"small"},{"kind":"shell","color":"yellow","bulk":"small"},{"kind":"shell","color":"blue","bulk":"large"},{"kind":"shell","color":"blue","bulk":"medium"},{"kind":"shell","color":"blue","bulk":"medium"},{"kind":"feather","color":"white","bulk":"small"},{"kind":"shell","color":"white","bulk":"medium"},{"kind":"shell","color":"red","bulk":"medium"},{"kind":"shell","color":"red","bulk":"medium"},{"kind":"shell","color":"yellow","bulk":"medium"},{"kind":"shell","color":"yellow","bulk":"medium"},{"kind":"shell","color":"blue","bulk":"medium"},{"kind":"shell","color":"blue","bulk":"medium"},{"kind":"shell","color":"white","bulk":"medium"},{"kind":"shell","color":"white","bulk":"medium"},{"kind":"shell","color":"red","bulk":"medium"},{"kind":"shell","color":"red","bulk":"medium"},{"kind":"shell","color":"yellow","bulk":"medium"},{"kind":"shell","color":"yellow","bulk":"medium"},{"kind":"shell","color":"yellow","bulk":"small"},{"kind":"shell","color":"blue","bulk":"large"},{"kind":"shell","color":"white","bulk":"large"},{"kind":"shell","color":"white","bulk":"large"},{"kind":"shell","color":"red","bulk":"large"},{"kind":"shell","color":"red","bulk":"large"},{"kind":"shell","color":"yellow","bulk":"large"},{"kind":"feather","color":"blue","bulk":"small"}]}],"practice":[{"kind":"shell","color":"yellow","bulk":"large"},{"kind":"feather","color":"blue","bulk":"small"},{"kind":"shell","color":"white","bulk":"medium"},{"kind":"feather","color":"white","bulk":"small"},{"kind":"shell","color":"red","bulk":"small"},{"kind":"shell","color":"red","bulk":"small"},{"kind":"shell","color":"yellow","bulk":"small"},{"kind":"shell","color":"blue","bulk":"large"},{"kind":"shell","color":"blue","bulk":"medium"},{"kind":"shell","color":"blue","bulk":"medium"},{"kind":"feather","color":"white","bulk":"small"},{"kind":"shell","color":"white","bulk":"medium"},{"kind":"shell","color":"red","bulk":"medium"},{"kind":"shell","color":"red","bulk":"medium"},{"kind":"shell","color":"yellow","bulk":"medium"},{"kind":"shell","color":"yellow","bulk":"medium"},{"kind":"shell","color":"blue","bulk":"medium"},{"kind":"shell","color":"blue","bulk":"medium"},{"kind":"shell","color":"white","bulk":"medium"},{"kind":"shell","color":"white","bulk":"medium"},{"kind":"shell","color":"red","bulk":"medium"},null,null,null,null,null,null,null,null,null,null,null]}],"next_id":81},"guesses":[]}