write quill
admit train, trousers
send
write duchess
admit trousers and train
amends for trousers
amends for train
send
wait
write colonel
admit trifle, shawl, harp
excuse trifle with wound
send
write aunt
admit trifle, trousers
send
wait
write bishop
admit trousers, train, shawl
send
wait
write quill
admit trifle and harp
excuse harp with love
send
write aunt
admit harp
excuse trifle with fever
send
wait
write bishop
admit trifle and harp
blame aunt for trifle
send
wait
write duchess
admit trifle
send
wait
