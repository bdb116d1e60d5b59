{"season":{"seed":1,"taste":{"colors":["blue","white","red","yellow"],"slope":"even","treasure":"feather"},"ground":{"places":[{"id":1,"look":{"kind":"shell","color":"blue","bulk":"small"},"nights_out":1},null,{"id":3,"look":{"kind":"berry","color":"white","bulk":"small"},"nights_out":1},null,null,null,null,null,null,null,null,null,null,null,null,null,null,null,null,null,null,null,null,null,null,null,null,null,null,null,null,{"id":0,"look":{"kind":"shell","color":"yellow","bulk":"large"},"nights_out":1},null,null,{"id":4,"look":{"kind":"shell","color":"red","bulk":"medium"},"nights_out":0},{"id":5,"look":{"kind":"shell","color":"white","bulk":"small"},"nights_out":0},{"id":6,"look":{"kind":"berry","color":"blue","bulk":"large"},"nights_out":0},{"id":7,"look":{"kind":"cap","color":"yellow","bulk":"small"},"nights_out":0},{"id":8,"look":{"kind":"flower","color":"green","bulk":"small"},"nights_out":0},{"id":9,"look":{"kind":"shell","color":"red","bulk":"large"},"nights_out":0}]},"nights":[{"grounds":[{"places":[{"id":0,"look":{"kind":"shell","color":"yellow","bulk":"large"},"nights_out":0},null,null,null,null,null,null,null,null,null,null,null,null,null,null,null,null,null,null,null,{"id":2,"look":{"kind":"cap","color":"green","bulk":"small"},"nights_out":0},null,null,null,null,null,null,null,null,null,null,{"id":1,"look":{"kind":"shell","color":"blue","bulk":"small"},"nights_out":0},{"id":3,"look":{"kind":"berry","color":"white","bulk":"small"},"nights_out":0},null,null,null,null,null,null,null]},{"places":[{"id":1,"look":{"kind":"shell","color":"blue","bulk":"small"},"nights_out":0},null,null,null,null,null,null,null,null,null,null,null,null,null,null,null,null,null,null,null,{"id":2,"look":{"kind":"cap","color":"green","bulk":"small"},"nights_out":0},null,null,null,null,null,null,null,null,null,null,{"id":0,"look":{"kind":"shell","color":"yellow","bulk":"large"},"nights_out":0},{"id":3,"look":{"kind":"berry","color":"white","bulk":"small"},"nights_out":0},null,null,null,null,null,null,null]},{"places":[{"id":1,"look":{"kind":"shell","color":"blue","bulk":"small"},"nights_out":0},null,null,null,null,null,null,null,null,null,null,null,null,null,null,null,null,null,null,null,null,null,null,null,null,null,null,null,null,null,null,{"id":0,"look":{"kind":"shell","color":"yellow","bulk":"large"},"nights_out":0},{"id":3,"look":{"kind":"berry","color":"white","bulk":"small"},"nights_out":0},null,null,null,null,null,null,null]},{"places":[{"id":1,"look":{"kind":"shell","color":"blue","bulk":"small"},"nights_out":0},null,{"id":3,"look":{"kind":"berry","color":"white","bulk":"small"},"nights_out":0},null,null,null,null,null,null,null,null,null,null,null,null,null,null,null,null,null,null,null,null,null,null,null,null,null,null,null,null,{"id":0,"look":{"kind":"shell","color":"yellow","bulk":"large"},"nights_out":0},null,null,null,null,null,null,null,null]}],"moves":[{"item":{"id":0,"look":{"kind":"shell","color":"yellow","bulk":"large"},"nights_out":0},"from":0,"to":31,"partner":{"id":1,"look":{"kind":"shell","color":"blue","bulk":"small"},"nights_out":0}},{"item":{"id":2,"look":{"kind":"cap","color":"green","bulk":"small"},"nights_out":0},"from":20},{"item":{"id":3,"look":{"kind":"berry","color":"white","bulk":"small"},"nights_out":0},"from":32,"to":2}]}],"heap":[{"id":2,"look":{"kind":"cap","color":"green","bulk":"small"},"nights_out":0}],"apprentices":[{"who":"pip","visits":[{"day":2,"display":[{"kind":"shell","color":"blue","bulk":"small"},null,{"kind":"berry","color":"white","bulk":"small"},null,null,null,null,null,null,null,null,null,null,null,null,null,null,null,null,null,null,null,null,null,null,null,null,null,null,null,null,{"kind":"shell","color":"yellow","bulk":"large"}]}],"practice":[{"kind":"shell","color":"blue","bulk":"small"},null,{"kind":"berry","color":"white","bulk":"small"},null,null,null,null,null,null,null,null,null,null,null,null,null,null,null,null,null,null,null,null,null,null,null,null,null,null,null,null,{"kind":"shell","color":"yellow","bulk":"large"}]},{"who":"tuck","visits":[],"practice":[null,null,null,null,null,null,null,null,null,null,null,null,null,null,null,null,null,null,null,null,null,null,null,null,null,null,null,null,null,null,null,null]},{"who":"wisp","visits":[],"practice":[null,null,null,null,null,null,null,null,null,null,null,null,null,null,null,null,null,null,null,null,null,null,null,null,null,null,null,null,null,null,null,null]}],"next_id":10,"wishes":[{"spot":31,"color":"red"},{"spot":4,"color":"blue"},{"spot":30,"color":"blue"},{"spot":29,"color":"white"},{"spot":28,"color":"yellow"}]},"guesses":[]}