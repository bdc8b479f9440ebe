{"lots":[{"id":1,"name":"North","inspection":{"plan":{"acceptable":3.0,"unacceptable":12.0,"ship_risk":5,"keep_risk":5,"limit":90},"bins":[{"name":"Bin 1","tonnes":20.0}],"cuts":[]},"history":[{"inspection":{"plan":{"acceptable":3.0,"unacceptable":12.0,"ship_risk":5,"keep_risk":5,"limit":90},"bins":[{"name":"Bin 1","tonnes":20.0},{"name":"Bin 2","tonnes":20.0}],"cuts":[{"part":{"bin":0,"layer":"top"},"spot":"front_center","finding":"rotten"},{"part":{"bin":0,"layer":"middle"},"spot":"left_side","finding":"rotten"},{"part":{"bin":0,"layer":"bottom"},"spot":"front_right","finding":"rotten"},{"part":{"bin":1,"layer":"top"},"spot":"back_left","finding":"sound"}],"date":"2027-03-01"},"fates":["stays","split_off"],"split_to":"Hill"}]},{"id":2,"name":"Hill","inspection":{"plan":{"acceptable":3.0,"unacceptable":12.0,"ship_risk":5,"keep_risk":5,"limit":90},"bins":[{"name":"Bin 2","tonnes":20.0}],"cuts":[]},"history":[]}],"next_id":3,"set_aside":[]}