# How often the ranges hold
These measurements go with the limits in [README.md](README.md), which explains the terms.

Each cell says how many surveys in 100 had a range that held the truth, from 400 for each row. In brackets is the median width, or for the size, the median of high over low. Only surveys that gave a size count toward its rate, and "-" means that under a quarter did. Starts were drawn at random unless the row says otherwise. slow/rates.stet prints these rows.

| Graph | Starts | Lookups | Every fourth node | First quarter | Last twentieth | 1 to 3 links | Mean links | Size |
|-|-|-|-|-|-|-|-|-|
| Catalog | 4 | 1,000 | 100 (0.074) | 96 (0.226) | 96 (0.148) | 100 (0.006) | 100 (0.046) | - |
| Catalog | 4 | 10,000 | 100 (0.024) | 95 (0.078) | 96 (0.052) | 97 (0.001) | 100 (0.005) | 98 (2.7) |
| Catalog | 8 | 1,000 | 100 (0.067) | 93 (0.176) | 90 (0.111) | 99 (0.006) | 100 (0.047) | - |
| Catalog | 8 | 10,000 | 99 (0.021) | 96 (0.060) | 94 (0.041) | 96 (0.001) | 100 (0.005) | 98 (2.2) |
| Catalog | 2,000 | 25,000 | 99 (0.014) | 96 (0.025) | 93 (0.014) | 98 (0.000) | 100 (0.002) | - |
| Hubs | 4 | 1,000 | 98 (0.104) | 100 (0.085) | 99 (0.061) | 99 (0.100) | 96 (0.585) | - |
| Hubs | 4 | 10,000 | 99 (0.031) | 99 (0.026) | 98 (0.018) | 100 (0.030) | 96 (0.178) | 98 (1.5) |
| Hubs | 8 | 1,000 | 97 (0.080) | 98 (0.074) | 97 (0.048) | 100 (0.082) | 94 (0.460) | - |
| Hubs | 8 | 10,000 | 98 (0.025) | 100 (0.022) | 96 (0.014) | 100 (0.025) | 93 (0.138) | 99 (1.3) |
| Hubs | 2,000 | 25,000 | 98 (0.015) | 99 (0.015) | 98 (0.008) | 100 (0.020) | 99 (0.116) | 96 (1.1) |
| Clusters | 4 | 1,000 | 99 (0.074) | 89 (0.650) | 49 (0.038) | 100 (0.006) | 95 (0.320) | - |
| Clusters | 4 | 10,000 | 100 (0.023) | 94 (0.297) | 94 (0.154) | 97 (0.003) | 95 (0.097) | 98 (12.1) |
| Clusters | 8 | 1,000 | 98 (0.066) | 93 (0.536) | 57 (0.138) | 98 (0.006) | 92 (0.273) | - |
| Clusters | 8 | 10,000 | 100 (0.022) | 96 (0.247) | 93 (0.119) | 96 (0.002) | 97 (0.079) | 99 (8.2) |
| Clusters | 2,000 | 25,000 | 99 (0.014) | 96 (0.041) | 96 (0.021) | 94 (0.002) | 96 (0.057) | - |
| Two catalogs | 8, half in each | 8,000 | 100 (0.031) | 99 (0.267) | 99 (0.086) | 99 (0.001) | 100 (0.011) | 98 (2.5) |
| Grid | 4 | 1,000 | 100 (0.080) | 72 (0.844) | 29 (0.007) | 58 (0.056) | 100 (0.054) | - |
| Grid | 8 | 1,000 | 100 (0.072) | 90 (0.602) | 46 (0.007) | 59 (0.053) | 100 (0.054) | - |
| Clusters | 8, close together | 1,000 | 100 (0.071) | 70 (0.422) | 44 (0.025) | 94 (0.007) | 94 (0.217) | 0 (4.7) |
| Grid | 8, close together | 1,000 | 100 (0.072) | 6 (0.007) | 2 (0.007) | 44 (0.009) | 97 (0.053) | - |

The catalog is like the one in README.md's examples, with 100,003 products, and the two catalogs have 10,007 and 30,011. The hubs and the clusters have 100,000 nodes. Clusters are of 200 consecutive nodes, and one link in 100 leaves them. The grid is 300 by 300. So the first quarter and the last twentieth follow the clusters, and are bands of the grid.

Ranges are wider than they need be for a trait that's scattered or keeps to hubs, and when nearly all of the graph has been seen.

## Other measurements
- **Separate parts.** Beside 50,021 products lay 120 separate catalogs of 101. From 40 starts and 8,000 lookups, nearly every report listed `:not_joined`. The small catalogs got a share of 0.18 on average, where the truth was 0.015, and the range held in 1 survey of 400. With 16,000 lookups, they got 0.015 and it held in 397. slow/rates.stet prints these too.
- **Dead links.** A home page had 70% of its links dead, beside 100,003 products. The median survey of 1,000 lookups gave a true mean link count of 8.3 as 54.
- **An index among the starts.** An index with 100,000 dead links, beside seven other starts, took about 60 of 1,000 lookups. It takes more where the other walkers seldom find anything new, as on a line or in a huge crowd.
- **The number of starts.** From 4 to 16 starts do nearly as well as 8. In a catalog of 100,003 products, a size took about 3,000 lookups from 8 starts, 5,000 from 30, 10,000 from 100 and 16,000 from 300. From one start it takes about twice as many as from 8.
- **Stages.** The table is for budgets that were fixed beforehand. For the last twentieth of the clusters, from eight starts, the last range of README.md's staged example held in 342 surveys of 400. If it doesn't wait for the cautions to go, that range holds in under half.
