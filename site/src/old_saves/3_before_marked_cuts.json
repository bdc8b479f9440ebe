{"lots":[{"id":1,"name":"North","inspection":{"plan":{"acceptable":3.0,"unacceptable":12.0,"ship_risk":5,"keep_risk":5,"limit":90},"bins":[{"name":"Bin 1","tonnes":20.0},{"name":"Bin 2","tonnes":20.0},{"name":"Bin 3","tonnes":20.0}],"cuts":[{"part":{"bin":0,"layer":"top"},"spot":"front_center","finding":"rotten"},{"part":{"bin":0,"layer":"middle"},"spot":"left_side","finding":"sound"},{"part":{"bin":0,"layer":"bottom"},"spot":"front_right","finding":"sound"},{"part":{"bin":1,"layer":"top"},"spot":"back_left","finding":"sound"},{"part":{"bin":1,"layer":"middle"},"spot":"right_side","finding":"sound"},{"part":{"bin":1,"layer":"bottom"},"spot":"back_center","finding":"sound"},{"part":{"bin":2,"layer":"top"},"spot":"back_right","finding":"sound"},{"part":{"bin":2,"layer":"middle"},"spot":"front_center","finding":"sound"},{"part":{"bin":2,"layer":"bottom"},"spot":"left_side","finding":"sound"},{"part":{"bin":1,"layer":"top"},"spot":"center","finding":"sound"},{"part":{"bin":1,"layer":"middle"},"spot":"back_left","finding":"sound"},{"part":{"bin":1,"layer":"bottom"},"spot":"right_side","finding":"sound"},{"part":{"bin":2,"layer":"top"},"spot":"front_left","finding":"sound"},{"part":{"bin":2,"layer":"middle"},"spot":"back_right","finding":"sound"},{"part":{"bin":2,"layer":"bottom"},"spot":"front_center","finding":"sound"},{"part":{"bin":1,"layer":"top"},"spot":"front_right","finding":"sound"},{"part":{"bin":1,"layer":"middle"},"spot":"center","finding":"sound"},{"part":{"bin":1,"layer":"bottom"},"spot":"back_left","finding":"sound"},{"part":{"bin":2,"layer":"top"},"spot":"back_center","finding":"sound"},{"part":{"bin":2,"layer":"middle"},"spot":"front_left","finding":"sound"},{"part":{"bin":2,"layer":"bottom"},"spot":"back_right","finding":"sound"},{"part":{"bin":1,"layer":"top"},"spot":"left_side","finding":"sound"},{"part":{"bin":1,"layer":"middle"},"spot":"front_right","finding":"sound"},{"part":{"bin":1,"layer":"bottom"},"spot":"center","finding":"sound"},{"part":{"bin":2,"layer":"top"},"spot":"right_side","finding":"sound"},{"part":{"bin":2,"layer":"middle"},"spot":"back_center","finding":"sound"},{"part":{"bin":2,"layer":"bottom"},"spot":"front_left","finding":"sound"},{"part":{"bin":1,"layer":"top"},"spot":"front_center","finding":"sound"},{"part":{"bin":1,"layer":"middle"},"spot":"left_side","finding":"sound"},{"part":{"bin":1,"layer":"bottom"},"spot":"front_right","finding":"sound"},{"part":{"bin":2,"layer":"top"},"spot":"back_left","finding":"sound"},{"part":{"bin":2,"layer":"middle"},"spot":"right_side","finding":"sound"},{"part":{"bin":2,"layer":"bottom"},"spot":"back_center","finding":"sound"},{"part":{"bin":1,"layer":"top"},"spot":"back_right","finding":"sound"},{"part":{"bin":1,"layer":"middle"},"spot":"front_center","finding":"sound"},{"part":{"bin":1,"layer":"bottom"},"spot":"left_side","finding":"sound"},{"part":{"bin":2,"layer":"top"},"spot":"center","finding":"sound"},{"part":{"bin":2,"layer":"middle"},"spot":"back_left","finding":"sound"},{"part":{"bin":2,"layer":"bottom"},"spot":"right_side","finding":"sound"},{"part":{"bin":1,"layer":"top"},"spot":"front_left","finding":"sound"},{"part":{"bin":1,"layer":"middle"},"spot":"back_right","finding":"sound"},{"part":{"bin":1,"layer":"bottom"},"spot":"front_center","finding":"sound"},{"part":{"bin":2,"layer":"top"},"spot":"front_right","finding":"sound"},{"part":{"bin":2,"layer":"middle"},"spot":"center","finding":"sound"},{"part":{"bin":2,"layer":"bottom"},"spot":"back_left","finding":"sound"},{"part":{"bin":1,"layer":"top"},"spot":"back_center","finding":"sound"}],"date":"2027-03-01","out_of_reach":[{"bin":0,"layer":"top"},{"bin":0,"layer":"middle"},{"bin":0,"layer":"bottom"}]},"history":[]},{"id":2,"name":"South","inspection":{"plan":{"acceptable":3.0,"unacceptable":12.0,"ship_risk":5,"keep_risk":5,"limit":90},"bins":[{"name":"Bin 1","tonnes":20.0},{"name":"Bin 2","tonnes":20.0},{"name":"Bin 3","tonnes":20.0}],"cuts":[{"part":{"bin":0,"layer":"top"},"spot":"front_center","finding":"sound"},{"part":{"bin":0,"layer":"middle"},"spot":"left_side","finding":"sound"},{"part":{"bin":0,"layer":"bottom"},"spot":"front_right","finding":"sound"},{"part":{"bin":1,"layer":"top"},"spot":"back_left","finding":"sound"},{"part":{"bin":1,"layer":"middle"},"spot":"right_side","finding":"sound"},{"part":{"bin":1,"layer":"bottom"},"spot":"back_center","finding":"sound"},{"part":{"bin":2,"layer":"top"},"spot":"back_right","finding":"sound"},{"part":{"bin":2,"layer":"middle"},"spot":"front_center","finding":"sound"},{"part":{"bin":2,"layer":"bottom"},"spot":"left_side","finding":"sound"},{"part":{"bin":1,"layer":"top"},"spot":"center","finding":"sound"},{"part":{"bin":1,"layer":"middle"},"spot":"back_left","finding":"sound"},{"part":{"bin":1,"layer":"bottom"},"spot":"right_side","finding":"sound"},{"part":{"bin":2,"layer":"top"},"spot":"front_left","finding":"sound"},{"part":{"bin":2,"layer":"middle"},"spot":"back_right","finding":"sound"},{"part":{"bin":2,"layer":"bottom"},"spot":"front_center","finding":"sound"},{"part":{"bin":1,"layer":"top"},"spot":"front_right","finding":"sound"},{"part":{"bin":1,"layer":"middle"},"spot":"center","finding":"sound"},{"part":{"bin":1,"layer":"bottom"},"spot":"back_left","finding":"sound"},{"part":{"bin":2,"layer":"top"},"spot":"back_center","finding":"sound"},{"part":{"bin":2,"layer":"middle"},"spot":"front_left","finding":"sound"},{"part":{"bin":2,"layer":"bottom"},"spot":"back_right","finding":"sound"},{"part":{"bin":1,"layer":"top"},"spot":"left_side","finding":"sound"},{"part":{"bin":1,"layer":"middle"},"spot":"front_right","finding":"sound"},{"part":{"bin":1,"layer":"bottom"},"spot":"center","finding":"sound"},{"part":{"bin":2,"layer":"top"},"spot":"right_side","finding":"sound"},{"part":{"bin":2,"layer":"middle"},"spot":"back_center","finding":"sound"},{"part":{"bin":2,"layer":"bottom"},"spot":"front_left","finding":"sound"},{"part":{"bin":1,"layer":"top"},"spot":"front_center","finding":"sound"},{"part":{"bin":1,"layer":"middle"},"spot":"left_side","finding":"sound"},{"part":{"bin":1,"layer":"bottom"},"spot":"front_right","finding":"sound"}],"date":"2027-03-01","out_of_reach":[{"bin":0,"layer":"top"},{"bin":0,"layer":"middle"},{"bin":0,"layer":"bottom"}]},"history":[]},{"id":3,"name":"East","inspection":{"plan":{"acceptable":3.0,"unacceptable":12.0,"ship_risk":5,"keep_risk":5,"limit":90},"bins":[{"name":"Bin 1","tonnes":20.0},{"name":"Bin 2","tonnes":20.0},{"name":"Bin 3","tonnes":20.0}],"cuts":[{"part":{"bin":0,"layer":"top"},"spot":"front_center","finding":"sound"},{"part":{"bin":0,"layer":"middle"},"spot":"left_side","finding":"sound"},{"part":{"bin":0,"layer":"bottom"},"spot":"front_right","finding":"sound"},{"part":{"bin":1,"layer":"top"},"spot":"back_left","finding":"sound"},{"part":{"bin":1,"layer":"middle"},"spot":"right_side","finding":"sound"},{"part":{"bin":1,"layer":"bottom"},"spot":"back_center","finding":"sound"},{"part":{"bin":2,"layer":"top"},"spot":"back_right","finding":"sound"},{"part":{"bin":2,"layer":"middle"},"spot":"front_center","finding":"sound"},{"part":{"bin":2,"layer":"bottom"},"spot":"left_side","finding":"sound"}],"date":"2027-03-01","out_of_reach":[]},"history":[]}],"next_id":4,"set_aside":[]}