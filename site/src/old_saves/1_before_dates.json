{"lots":[{"id":1,"name":"Boxes","inspection":{"plan":{"acceptable":3.0,"unacceptable":12.0,"ship_risk":5,"keep_risk":5,"limit":90},"bins":[{"name":"Bin 1","tonnes":500.0},{"name":"Bin 2","tonnes":1.0},{"name":"Bin 3","tonnes":1.0},{"name":"Bin 4","tonnes":1.0},{"name":"Bin 5","tonnes":1.0},{"name":"Bin 6","tonnes":1.0},{"name":"Bin 7","tonnes":1.0},{"name":"Bin 8","tonnes":1.0},{"name":"Bin 9","tonnes":1.0},{"name":"Bin 10","tonnes":1.0},{"name":"Bin 11","tonnes":1.0},{"name":"Bin 12","tonnes":1.0},{"name":"Bin 13","tonnes":1.0},{"name":"Bin 14","tonnes":1.0},{"name":"Bin 15","tonnes":1.0},{"name":"Bin 16","tonnes":1.0},{"name":"Bin 17","tonnes":1.0},{"name":"Bin 18","tonnes":1.0},{"name":"Bin 19","tonnes":1.0},{"name":"Bin 20","tonnes":1.0},{"name":"Bin 21","tonnes":1.0},{"name":"Bin 22","tonnes":1.0},{"name":"Bin 23","tonnes":1.0},{"name":"Bin 24","tonnes":1.0},{"name":"Bin 25","tonnes":1.0},{"name":"Bin 26","tonnes":1.0},{"name":"Bin 27","tonnes":1.0},{"name":"Bin 28","tonnes":1.0},{"name":"Bin 29","tonnes":1.0},{"name":"Bin 30","tonnes":1.0}],"cuts":[{"part":{"bin":0,"layer":"top"},"spot":"front_center","finding":"rotten"},{"part":{"bin":0,"layer":"middle"},"spot":"left_side","finding":"rotten"},{"part":{"bin":0,"layer":"bottom"},"spot":"front_right","finding":"sound"},{"part":{"bin":1,"layer":"top"},"spot":"back_left","finding":"sound"},{"part":{"bin":1,"layer":"middle"},"spot":"right_side","finding":"sound"},{"part":{"bin":1,"layer":"bottom"},"spot":"back_center","finding":"sound"},{"part":{"bin":2,"layer":"top"},"spot":"back_right","finding":"sound"},{"part":{"bin":2,"layer":"middle"},"spot":"front_center","finding":"sound"},{"part":{"bin":2,"layer":"bottom"},"spot":"left_side","finding":"sound"},{"part":{"bin":3,"layer":"top"},"spot":"center","finding":"sound"},{"part":{"bin":3,"layer":"middle"},"spot":"back_left","finding":"sound"},{"part":{"bin":3,"layer":"bottom"},"spot":"right_side","finding":"sound"},{"part":{"bin":4,"layer":"top"},"spot":"front_left","finding":"sound"},{"part":{"bin":4,"layer":"middle"},"spot":"back_right","finding":"sound"},{"part":{"bin":4,"layer":"bottom"},"spot":"front_center","finding":"sound"},{"part":{"bin":5,"layer":"top"},"spot":"front_right","finding":"sound"},{"part":{"bin":5,"layer":"middle"},"spot":"center","finding":"sound"},{"part":{"bin":5,"layer":"bottom"},"spot":"back_left","finding":"sound"},{"part":{"bin":6,"layer":"top"},"spot":"back_center","finding":"sound"},{"part":{"bin":6,"layer":"middle"},"spot":"front_left","finding":"sound"},{"part":{"bin":6,"layer":"bottom"},"spot":"back_right","finding":"sound"},{"part":{"bin":7,"layer":"top"},"spot":"left_side","finding":"sound"},{"part":{"bin":7,"layer":"middle"},"spot":"front_right","finding":"sound"},{"part":{"bin":7,"layer":"bottom"},"spot":"center","finding":"sound"},{"part":{"bin":8,"layer":"top"},"spot":"right_side","finding":"sound"},{"part":{"bin":8,"layer":"middle"},"spot":"back_center","finding":"sound"},{"part":{"bin":8,"layer":"bottom"},"spot":"front_left","finding":"sound"},{"part":{"bin":9,"layer":"top"},"spot":"front_center","finding":"sound"},{"part":{"bin":9,"layer":"middle"},"spot":"left_side","finding":"sound"},{"part":{"bin":9,"layer":"bottom"},"spot":"front_right","finding":"sound"},{"part":{"bin":10,"layer":"top"},"spot":"back_left","finding":"sound"},{"part":{"bin":10,"layer":"middle"},"spot":"right_side","finding":"sound"},{"part":{"bin":10,"layer":"bottom"},"spot":"back_center","finding":"sound"},{"part":{"bin":11,"layer":"top"},"spot":"back_right","finding":"sound"},{"part":{"bin":11,"layer":"middle"},"spot":"front_center","finding":"sound"},{"part":{"bin":11,"layer":"bottom"},"spot":"left_side","finding":"sound"},{"part":{"bin":12,"layer":"top"},"spot":"center","finding":"sound"},{"part":{"bin":12,"layer":"middle"},"spot":"back_left","finding":"sound"},{"part":{"bin":12,"layer":"bottom"},"spot":"right_side","finding":"sound"},{"part":{"bin":13,"layer":"top"},"spot":"front_left","finding":"sound"},{"part":{"bin":13,"layer":"middle"},"spot":"back_right","finding":"sound"},{"part":{"bin":13,"layer":"bottom"},"spot":"front_center","finding":"sound"},{"part":{"bin":14,"layer":"top"},"spot":"front_right","finding":"sound"},{"part":{"bin":14,"layer":"middle"},"spot":"center","finding":"sound"},{"part":{"bin":14,"layer":"bottom"},"spot":"back_left","finding":"sound"},{"part":{"bin":15,"layer":"top"},"spot":"back_center","finding":"sound"},{"part":{"bin":15,"layer":"middle"},"spot":"front_left","finding":"sound"},{"part":{"bin":15,"layer":"bottom"},"spot":"back_right","finding":"sound"},{"part":{"bin":16,"layer":"top"},"spot":"left_side","finding":"sound"},{"part":{"bin":16,"layer":"middle"},"spot":"front_right","finding":"sound"},{"part":{"bin":16,"layer":"bottom"},"spot":"center","finding":"sound"},{"part":{"bin":17,"layer":"top"},"spot":"right_side","finding":"sound"},{"part":{"bin":17,"layer":"middle"},"spot":"back_center","finding":"sound"},{"part":{"bin":17,"layer":"bottom"},"spot":"front_left","finding":"sound"},{"part":{"bin":18,"layer":"top"},"spot":"front_center","finding":"sound"},{"part":{"bin":18,"layer":"middle"},"spot":"left_side","finding":"sound"},{"part":{"bin":18,"layer":"bottom"},"spot":"front_right","finding":"sound"},{"part":{"bin":19,"layer":"top"},"spot":"back_left","finding":"sound"},{"part":{"bin":19,"layer":"middle"},"spot":"right_side","finding":"sound"},{"part":{"bin":19,"layer":"bottom"},"spot":"back_center","finding":"sound"},{"part":{"bin":20,"layer":"top"},"spot":"back_right","finding":"sound"},{"part":{"bin":20,"layer":"middle"},"spot":"front_center","finding":"sound"},{"part":{"bin":20,"layer":"bottom"},"spot":"left_side","finding":"sound"},{"part":{"bin":21,"layer":"top"},"spot":"center","finding":"sound"},{"part":{"bin":21,"layer":"middle"},"spot":"back_left","finding":"sound"},{"part":{"bin":21,"layer":"bottom"},"spot":"right_side","finding":"sound"},{"part":{"bin":22,"layer":"top"},"spot":"front_left","finding":"sound"},{"part":{"bin":22,"layer":"middle"},"spot":"back_right","finding":"sound"},{"part":{"bin":22,"layer":"bottom"},"spot":"front_center","finding":"sound"},{"part":{"bin":23,"layer":"top"},"spot":"front_right","finding":"sound"},{"part":{"bin":23,"layer":"middle"},"spot":"center","finding":"sound"},{"part":{"bin":23,"layer":"bottom"},"spot":"back_left","finding":"sound"},{"part":{"bin":24,"layer":"top"},"spot":"back_center","finding":"sound"},{"part":{"bin":24,"layer":"middle"},"spot":"front_left","finding":"sound"},{"part":{"bin":24,"layer":"bottom"},"spot":"back_right","finding":"sound"},{"part":{"bin":25,"layer":"top"},"spot":"left_side","finding":"sound"},{"part":{"bin":25,"layer":"middle"},"spot":"front_right","finding":"sound"},{"part":{"bin":25,"layer":"bottom"},"spot":"center","finding":"sound"},{"part":{"bin":26,"layer":"top"},"spot":"right_side","finding":"sound"},{"part":{"bin":26,"layer":"middle"},"spot":"back_center","finding":"sound"},{"part":{"bin":26,"layer":"bottom"},"spot":"front_left","finding":"sound"},{"part":{"bin":27,"layer":"top"},"spot":"front_center","finding":"sound"},{"part":{"bin":27,"layer":"middle"},"spot":"left_side","finding":"sound"},{"part":{"bin":27,"layer":"bottom"},"spot":"front_right","finding":"sound"},{"part":{"bin":28,"layer":"top"},"spot":"back_left","finding":"sound"},{"part":{"bin":28,"layer":"middle"},"spot":"right_side","finding":"sound"},{"part":{"bin":28,"layer":"bottom"},"spot":"back_center","finding":"sound"},{"part":{"bin":29,"layer":"top"},"spot":"back_right","finding":"sound"},{"part":{"bin":29,"layer":"middle"},"spot":"front_center","finding":"sound"},{"part":{"bin":29,"layer":"bottom"},"spot":"left_side","finding":"sound"}]}},{"id":2,"name":"Corner","inspection":{"plan":{"acceptable":3.0,"unacceptable":12.0,"ship_risk":5,"keep_risk":5,"limit":90},"bins":[{"name":"Bin 1","tonnes":20.0},{"name":"Bin 2","tonnes":20.0},{"name":"Bin 3","tonnes":20.0},{"name":"Bin 4","tonnes":20.0},{"name":"Bin 5","tonnes":20.0},{"name":"Bin 6","tonnes":20.0},{"name":"Bin 7","tonnes":20.0},{"name":"Bin 8","tonnes":20.0}],"cuts":[{"part":{"bin":0,"layer":"top"},"spot":"front_center","finding":"rotten"},{"part":{"bin":0,"layer":"middle"},"spot":"left_side","finding":"rotten"},{"part":{"bin":0,"layer":"bottom"},"spot":"front_right","finding":"rotten"}]}}],"next_id":3,"set_aside":[]}