{"report":{"shares":{"traits":{"on sale":0.24542454245423814},"link_counts":[{"links":4,"share":1}]},"size":{"estimated":8126.12153613992},"repeats":200,"groups":1,"one_way_links":[],"nodes_known":2000,"ranges":{"size":{"low":5654.261833513992,"high":11678.59804947846},"estimates":{"traits":{"on sale":0.24542454245423814},"link_counts":[{"links":4,"share":1}]},"weight":8126.121536140112,"doubts":[{"nodes":8126.12153613992,"fewest":5654.261833513992,"most":11678.59804947846,"tally":{"weights":[1028.8698734626566,1011.8033115805761,1053.2506761513457,926.470502170166,1011.8033115805754,977.6701878164115,1065.4410774956896,1050.8125958824774],"traits":{"on sale":[238.93186634914872,297.4457928020014,275.50307038218165,221.86530446706664,219.42722419819782,270.62690984444396,216.989143929329,253.560347962362]},"link_counts":[[4,[1028.8698734626566,1011.8033115805761,1053.2506761513457,926.470502170166,1011.8033115805754,977.6701878164115,1065.4410774956896,1050.8125958824774]]],"effective_nodes":1263.6661358208032},"warm_up":{"weights":[],"traits":{},"link_counts":[],"effective_nodes":0}}]},"cautions":[]}}
