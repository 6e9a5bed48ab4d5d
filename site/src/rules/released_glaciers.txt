1: 1993 1922 1868 1804 1739, snow 7059fda6, ash 0ffe5bd4, finds dbec6a0a, tunnels 496d307d
2: 1984 1928 1871 1810 1743, snow dca534e0, ash 12395e70, finds 155b9a0d, tunnels 0741f327
3: 1991 1932 1863 1809 1742, snow 0ac8659a, ash f5c53ed3, finds 16df18a5, tunnels c4e354b5
4: 1994 1925 1869 1806 1736, snow b793bc2e, ash 59670844, finds 4d54ccb7, tunnels 17dbe113
5: 1991 1920 1863 1803 1742, snow 7d2f323a, ash e90b0db9, finds eecbe94f, tunnels 266728f0
6: 1985 1920 1874 1803 1744, snow d36ee1c8, ash deb9c508, finds 394e8ad4, tunnels 9dcea89e
7: 1989 1920 1868 1812 1740, snow 4c75d4d1, ash a833d1d0, finds 2dcbf956, tunnels eb0768cb
8: 1986 1922 1869 1801 1736, snow b66e276f, ash bdef196e, finds 7055c3e1, tunnels c3e5df7c
9: 1988 1932 1863 1804 1738, snow 3b81733e, ash 714954bf, finds 7bec1b59, tunnels e555581f
10: 1982 1932 1866 1801 1746, snow ce640227, ash 6b4f9987, finds 7132f677, tunnels 99b7cfc1
11: 1987 1925 1865 1801 1736, snow 010fe482, ash 81b50a7a, finds 72edb244, tunnels 16e05d86
12: 1994 1928 1867 1801 1744, snow b11193ec, ash 39b031d8, finds 4ea355e4, tunnels 9f83fbbc
13: 1982 1928 1868 1802 1736, snow 937629f9, ash 764e7a55, finds cdd684db, tunnels f5103a07
14: 1989 1920 1869 1808 1743, snow 39ff5bba, ash be1a247f, finds 8d172584, tunnels c841ee11
15: 1992 1925 1868 1803 1743, snow 8fc7a94d, ash 6ae4d227, finds 37fdeea8, tunnels 0a90a4c6
16: 1982 1927 1868 1807 1736, snow 8e98db59, ash cbee1eb5, finds 27059937, tunnels 09068fa2
17: 1988 1925 1874 1806 1742, snow 92db19fb, ash 9544ec44, finds b10cadb3, tunnels 37507f6b
18: 1994 1920 1863 1810 1735, snow c8cb941d, ash 89907629, finds fef79089, tunnels 244040e9
19: 1993 1932 1869 1805 1736, snow ea91e28b, ash cb5b7a4b, finds 1b30d96f, tunnels e7bf080f
20: 1987 1921 1868 1802 1746, snow 2f064473, ash c13199ed, finds a08d82a9, tunnels cb83ed7c
21: 1993 1920 1864 1807 1744, snow ed8d14fb, ash b73ff6e7, finds 572c67f2, tunnels 704e1f71
22: 1986 1922 1865 1807 1745, snow 5b601963, ash 8b6e64df, finds f876c47c, tunnels 06e09f8f
23: 1984 1931 1874 1804 1743, snow 5d004b1f, ash 9c373f12, finds 82e7cff8, tunnels 1beb552f
24: 1993 1924 1871 1800 1745, snow 5d51be6a, ash e83b78b8, finds b2be9c56, tunnels 81695f89
25: 1993 1923 1863 1807 1739, snow d5a7723b, ash 03164f63, finds c15252ca, tunnels 3b951799
26: 1986 1926 1868 1808 1738, snow 508e75bf, ash 1c430056, finds f7025aa5, tunnels 2858e7f1
27: 1988 1931 1867 1809 1734, snow 01a8af39, ash 32b8a482, finds f1ec15a9, tunnels 1745058b
28: 1983 1923 1871 1810 1743, snow 6cdf8af2, ash a29f3fb8, finds aee17235, tunnels 50a3941a
29: 1988 1932 1871 1800 1740, snow bec7515e, ash 46e85a7f, finds e43b4111, tunnels 53c50d9a
30: 1994 1920 1867 1805 1746, snow 5c7250f6, ash cf659a90, finds b13b5af2, tunnels 0672fd5d
31: 1982 1921 1863 1807 1735, snow 128d3d80, ash b39fa6a7, finds 4f7e0ba9, tunnels bcba36df
32: 1983 1925 1873 1809 1740, snow 5f2dc72d, ash 7036edf9, finds 41230d92, tunnels af42625d
33: 1991 1927 1862 1803 1738, snow c233b568, ash 20eb32f9, finds 42d67c6c, tunnels b4b20de1
34: 1987 1929 1869 1810 1739, snow 3c546cdf, ash 82144921, finds 37c8e4f5, tunnels 09926064
35: 1989 1931 1866 1806 1739, snow 487a6abe, ash 63e7cb7a, finds 84c32938, tunnels 15d6f99a
36: 1990 1927 1862 1804 1742, snow 2f36f981, ash 4eae38f1, finds be997566, tunnels 4d05afa0
37: 1994 1925 1866 1801 1741, snow dd2de47d, ash 0be43389, finds 4b26303d, tunnels bb6fe08c
38: 1989 1927 1872 1800 1746, snow c6bdd27a, ash 6bd6f4a1, finds d230c650, tunnels 2ae6079f
39: 1985 1930 1874 1801 1743, snow 2dcd4e05, ash 57034a65, finds f3ff3139, tunnels 73c1f4ad
40: 1994 1928 1862 1802 1739, snow c967e70c, ash 396796b1, finds 0148cc59, tunnels 03b9142e
41: 1991 1932 1869 1812 1740, snow 3fb67fc9, ash 64f86121, finds 1e77f108, tunnels dcf17345
42: 1986 1926 1864 1801 1742, snow 65cf5ca9, ash 30e1b0a2, finds 819f3b19, tunnels 898853b5
43: 1988 1922 1862 1801 1741, snow 80ea3ec5, ash 17773c43, finds 02d7fc98, tunnels f8392b0f
44: 1982 1926 1868 1801 1739, snow 642b060d, ash 1ca95242, finds 0343014b, tunnels cdd305c0
45: 1982 1927 1869 1810 1736, snow f12fb6e8, ash ea93f07e, finds 90d0cba4, tunnels 63bc18f6
46: 1983 1922 1865 1810 1741, snow c912ad97, ash 0f7af03a, finds 8aab10bd, tunnels 2fa0e8e4
47: 1990 1922 1872 1802 1743, snow a374f0f4, ash c31e28c2, finds 4b1183e6, tunnels 26972299
48: 1982 1930 1874 1810 1743, snow b86289bc, ash 4a2b480b, finds 32129843, tunnels d7278d39
49: 1991 1927 1862 1809 1745, snow 107963c0, ash ed8e80fb, finds 5007395e, tunnels 85c859ae
50: 1990 1920 1865 1804 1745, snow 72462a4a, ash 2d0003c8, finds 1e7d32d6, tunnels ef3a3ebc
51: 1987 1926 1874 1809 1740, snow e8cf2f4a, ash 5b5950ad, finds 46abe567, tunnels 19733bee
52: 1987 1928 1870 1812 1739, snow adf79022, ash 5156ef39, finds d8be53e9, tunnels 16ee06d5
53: 1994 1928 1867 1810 1743, snow 01570270, ash fb9304c3, finds 5ee16788, tunnels bf27f83d
54: 1991 1920 1870 1800 1735, snow 4ef82cd4, ash d1db3812, finds d71f74da, tunnels 6e2156bb
55: 1990 1924 1862 1810 1742, snow 05f7f905, ash d3273dd7, finds 8f4ad435, tunnels c97563fa
56: 1984 1924 1873 1811 1736, snow 83a08e39, ash d223681c, finds 85a1c2b0, tunnels b0efd0c2
57: 1985 1920 1874 1807 1736, snow 7bc7e3e7, ash 2a019d82, finds e48e6a6c, tunnels cba54663
58: 1992 1928 1863 1809 1745, snow 82fde214, ash 740518b1, finds 5fbe96aa, tunnels b7b6c481
59: 1993 1932 1872 1803 1736, snow e64d4399, ash 994ddcc4, finds 235e374e, tunnels e55726de
60: 1989 1928 1867 1800 1745, snow fefa7f57, ash 4c833fbc, finds 33a4d44e, tunnels ad8065c8
61: 1983 1921 1867 1811 1739, snow a2439967, ash 983abcca, finds 1c60082b, tunnels 71b40f91
62: 1984 1924 1866 1801 1735, snow 5ffa903f, ash 004d81dc, finds 49e69c9f, tunnels dbef8d7a
63: 1984 1922 1865 1811 1734, snow e7eafd31, ash 98553847, finds 70ee26cc, tunnels 40061d9c
64: 1989 1920 1865 1811 1743, snow cfa96479, ash f25d469b, finds 668b1d5e, tunnels b86cb9c9
65: 1993 1930 1874 1808 1736, snow 3aecdd30, ash a59bff2f, finds 2fd43339, tunnels f3dd5996
66: 1990 1924 1862 1810 1734, snow 5a6362ad, ash a1fc2ae9, finds 03d903ea, tunnels b87276a1
67: 1994 1931 1865 1801 1743, snow 1b7c03f3, ash f3d70037, finds a63031bf, tunnels 035f61fa
68: 1992 1924 1870 1801 1734, snow a155eb1a, ash 1beb004c, finds 1e61c14c, tunnels 741c2ff3
69: 1993 1928 1867 1804 1740, snow 82410926, ash 30122a30, finds d5260906, tunnels f5eb332e
70: 1983 1931 1866 1810 1736, snow 12cb93da, ash e5247c43, finds f479da55, tunnels 1ad44d03
71: 1994 1927 1872 1808 1739, snow a427b7bb, ash 8a727922, finds e470b4cd, tunnels 4980008d
72: 1988 1927 1871 1803 1736, snow 9e7b7982, ash bad71a28, finds 0538b883, tunnels ca14882d
73: 1989 1922 1862 1809 1735, snow b256fc82, ash 5340df9b, finds a5190dd7, tunnels 8402fb51
74: 1987 1920 1864 1812 1740, snow 2fec494a, ash bdd8b00a, finds 051812b3, tunnels be0e4d80
75: 1990 1932 1866 1808 1741, snow 70cb0b29, ash 78ff6e74, finds c8b5b802, tunnels d19ee535
76: 1986 1930 1869 1805 1742, snow b2fe3047, ash 0120e1e0, finds e87333c8, tunnels 90876b97
77: 1982 1923 1871 1811 1745, snow e26540af, ash 766d926d, finds 8bcd9353, tunnels 75dc40ec
78: 1983 1930 1866 1809 1739, snow 4763a20b, ash 9c4f417b, finds 4899aa4d, tunnels 574711e4
79: 1994 1920 1865 1807 1737, snow a1457b10, ash 31de8525, finds c845537d, tunnels 9a4ac1bd
80: 1987 1920 1865 1805 1745, snow 2b1b6f50, ash 8a7ff5bd, finds a0dc0c64, tunnels 8cbbd793
81: 1990 1922 1868 1803 1744, snow d35bb8ba, ash 5a4f4fba, finds 9eef5028, tunnels 8d7d9a4d
82: 1992 1926 1863 1803 1742, snow d5017545, ash 224f28db, finds 4623b113, tunnels e249ff08
83: 1982 1925 1865 1811 1746, snow 6b9372e5, ash cd3de7c9, finds c2c479c3, tunnels 4a007b3d
84: 1985 1921 1868 1807 1735, snow a486dbc5, ash 435f4ec4, finds b4642441, tunnels 6049395e
85: 1986 1931 1870 1800 1742, snow adb9324f, ash d285fc8b, finds cc725ccf, tunnels 7728f601
86: 1990 1932 1874 1810 1743, snow 3caa5cac, ash c026b280, finds 479aa3d4, tunnels 64bc1d27
87: 1984 1930 1862 1811 1742, snow 793a4362, ash 6d4424a4, finds 833984ea, tunnels 9a6539e9
88: 1994 1925 1872 1809 1736, snow 16d03029, ash bcd0a893, finds dcf57d2e, tunnels c6e7aacd
89: 1983 1924 1872 1808 1743, snow 4a436cb1, ash 13667c7f, finds fda9e125, tunnels ff4f343d
90: 1992 1932 1871 1804 1737, snow 8b2db4d0, ash a40bbe28, finds 7d671be4, tunnels d6428463
91: 1990 1920 1869 1805 1741, snow f0abad16, ash 77d2105c, finds d1a95697, tunnels 8caa46df
92: 1988 1927 1873 1805 1742, snow 6b500838, ash b13a9074, finds f402335a, tunnels 5b5cb4ce
93: 1985 1931 1868 1810 1737, snow 20215bfd, ash aeee148e, finds 2f20e344, tunnels b0dda533
94: 1987 1932 1872 1800 1736, snow 69a95c80, ash c230ca51, finds 8dc9c242, tunnels 22bb6867
95: 1986 1922 1863 1812 1736, snow c3ce4ad9, ash 89888ea3, finds 2d82a02f, tunnels 5d67aae3
96: 1984 1930 1873 1802 1735, snow 45b71eb4, ash ed80012a, finds 139253c4, tunnels 0207ee6d
97: 1982 1932 1873 1809 1745, snow d212b69a, ash 02b0a864, finds ab293877, tunnels ed6b7971
98: 1989 1920 1869 1812 1735, snow 7c8f177e, ash 37b7d321, finds 8cf5188f, tunnels 0aded1b2
99: 1990 1927 1871 1800 1739, snow 9870435d, ash 3092d69b, finds c19f7637, tunnels 9bcf252f
100: 1982 1920 1866 1800 1736, snow 1d2b6ccc, ash 6c7d0ce7, finds c6e9e43c, tunnels 256f32a0
