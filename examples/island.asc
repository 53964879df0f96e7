ncols 129
nrows 129
xllcorner 0
yllcorner 0
cellsize 30
0 0 0 0 0 0 0 0 0 0 0 0 0 0 0 0 0 0 0 0 0 0 0 0 0 0 0 0 0 0 0 0 0 0 0 0 0 0 0 0 0 0 0 0 0 0 0 0 0 0 0 0 0 0 0 0 0 0 0 0 0 0 0 0 0 0 0 0 0 0 0 0 0 0 0 0 0 0 0 0 0 0 0 0 0 0 0 0 0 0 0 0 0 0 0 0 0 0 0 0 0 0 0 0 0 0 0 0 0 0 0 0 0 0 0 0 0 0 0 0 0 0 0 0 0 0 0 0 0
0 0 0 0 0 0 0 0 0 0 0 0 0 0 0 0 0 0 0 0 0 0 0 0 0 0 0 0 0 0 0 0 0 0 0 0 0 0 0 0 0 0 0 0 0 0 0 0 0 0 0 0 0 0 0 0 0 0 0 0 0 0 0 0 0 0 0 0 0 0 0 0 0 0 0 0 0 0 0 0 0 0 0 0 0 0 0 0 0 0 0 0 0 0 0 0 0 0 0 0 0 0 0 0 0 0 0 0 0 0 0 0 0 0 0 0 0 0 0 0 0 0 0 0 0 0 0 0 0
0 0 0 0 0 0 0 0 0 0 0 0 0 0 0 0 0 0 0 0 0 0 0 0 0 0 0 0 0 0 0 0 0 0 0 0 0 0 0 0 0 0 0 0 0 0 0 0 0 0 0 0 0 0 0 0 0 0 0 0 0 0 0 0 0 0 0 0 0 0 0 0 0 0 0 0 0 0 0 0 0 0 0 0 0 0 0 0 0 0 0 0 0 0 0 0 0 0 0 0 0 0 0 0 0 0 0 0 0 0 0 0 0 0 0 0 0 0 0 0 0 0 0 0 0 0 0 0 0
0 0 0 0 0 0 0 0 0 0 0 0 0 0 0 0 0 0 0 0 0 0 0 0 0 0 0 0 0 0 0 0 0 0 0 0 0 0 0 0 0 0 0 0 0 0 0 0 0 0 0 0 0 0 0 0 0 0 0 0 0 0 0 0 0 0 0 0 0 0 0 0 0 0 0 0 0 0 0 0 0 0 0 0 0 0 0 0 0 0 0 0 0 0 0 0 0 0 0 0 0 0 0 0 0 0 0 0 0 0 0 0 0 0 0 0 0 0 0 0 0 0 0 0 0 0 0 0 0
0 0 0 0 0 0 0 0 0 0 0 0 0 0 0 0 0 0 0 0 0 0 0 0 0 0 0 0 0 0 0 0 0 0 1 1 2 1 1 0 0 0 0 0 0 0 0 0 0 0 0 0 0 0 0 0 0 0 0 0 0 0 0 0 0 0 0 0 0 0 0 0 0 0 0 0 0 0 0 0 0 0 0 0 0 0 0 0 0 0 0 0 0 0 0 0 0 0 0 0 0 0 0 0 0 0 0 0 0 0 0 0 0 0 0 0 0 0 0 0 0 0 0 0 0 0 0 0 0
0 0 0 0 0 0 0 0 0 0 0 0 0 0 0 0 0 0 0 0 0 0 0 0 0 0 0 0 0 0 0 0 0 1 2 3 3 3 2 1 0 0 0 0 0 0 0 0 0 0 0 0 0 0 0 0 0 0 0 0 0 0 0 0 0 0 0 0 0 0 0 0 0 0 0 0 0 0 0 0 0 0 0 0 0 0 0 0 0 0 0 0 0 0 0 0 0 0 0 0 0 0 0 0 0 0 0 0 0 0 0 0 0 0 0 0 0 0 0 0 0 0 0 0 0 0 0 0 0
0 0 0 0 0 0 0 0 0 0 0 0 0 0 0 0 0 0 0 0 0 0 0 0 0 0 0 0 0 0 0 0 0 2 4 4 5 4 4 3 2 1 0 0 0 0 0 0 0 0 0 0 0 0 0 0 0 0 0 0 0 0 0 0 0 0 0 0 0 0 0 0 0 0 0 0 0 0 0 0 0 0 0 0 0 0 0 0 0 0 0 0 0 0 0 0 0 0 0 0 0 0 0 0 0 0 0 0 0 0 0 0 0 0 0 0 0 0 0 0 0 0 0 0 0 0 0 0 0
0 0 0 0 0 0 0 0 0 0 0 0 0 0 0 0 0 0 0 0 0 0 0 0 0 0 0 0 0 0 0 0 1 3 5 6 6 6 5 4 3 2 1 1 0 0 0 0 0 0 0 0 0 0 0 0 0 0 0 0 0 0 0 0 0 0 0 0 0 0 0 0 0 0 0 0 0 0 0 0 0 0 0 0 0 0 0 0 0 0 0 0 0 0 0 0 0 0 0 0 0 0 0 0 0 0 0 0 0 0 0 0 0 0 0 0 0 0 0 0 0 0 0 0 0 0 0 0 0
0 0 0 0 0 0 0 0 0 0 0 0 0 0 0 0 0 0 0 0 0 0 0 0 0 0 0 0 0 0 0 0 2 4 7 8 8 8 7 6 5 4 3 2 2 1 0 0 0 0 0 0 0 0 0 0 0 0 0 0 0 0 0 0 0 0 0 0 0 0 0 0 0 0 0 0 0 0 0 0 0 0 0 0 0 0 0 0 0 0 0 0 0 0 0 0 0 0 0 0 0 0 0 0 0 0 0 0 0 0 0 0 0 0 0 0 0 0 0 0 0 0 0 0 0 0 0 0 0
0 0 0 0 0 0 0 0 0 0 0 0 0 0 0 0 0 0 0 0 0 0 0 0 0 0 0 0 0 0 0 0 3 6 8 9 10 10 9 8 7 7 6 5 4 3 2 2 1 1 1 1 1 1 1 1 1 1 1 1 1 1 1 1 1 1 0 0 0 0 0 0 0 0 0 0 0 0 0 0 0 0 0 0 0 0 0 0 0 0 0 0 0 0 0 0 0 0 0 0 0 0 0 0 0 0 0 0 0 0 0 0 0 0 0 0 0 0 0 0 0 0 0 0 0 0 0 0 0
0 0 0 0 0 0 0 0 0 0 0 0 0 0 0 0 0 0 0 0 0 0 0 0 0 0 0 0 0 0 0 1 4 8 10 11 12 12 11 10 10 9 9 8 8 7 6 5 4 3 3 3 3 3 3 4 4 5 5 5 6 6 7 7 7 7 6 6 5 4 4 3 3 3 2 2 2 2 1 1 1 1 0 0 0 0 0 0 0 0 0 0 0 0 0 0 0 0 0 0 0 0 0 0 0 0 0 0 0 0 0 0 0 0 0 0 0 0 0 0 0 0 0 0 0 0 0 0 0
0 0 0 0 0 0 0 0 0 0 0 0 0 0 0 0 0 0 0 0 0 0 0 0 0 0 0 0 0 0 0 2 6 9 12 13 14 14 13 13 12 12 12 12 12 11 10 9 8 7 6 6 6 6 7 8 9 10 11 12 13 14 15 16 16 16 16 15 14 13 12 10 10 9 9 9 8 8 7 6 6 5 5 4 3 2 1 0 0 0 0 0 0 0 0 0 0 0 0 0 0 0 0 0 0 0 0 0 0 0 0 0 0 0 0 0 0 0 0 0 0 0 0 0 0 0 0 0 0
0 0 0 0 0 0 0 0 0 0 0 0 0 0 0 0 0 0 0 0 0 0 0 0 0 0 0 0 0 0 0 3 8 11 14 15 16 16 16 15 15 15 15 16 17 16 15 13 12 11 11 10 10 11 12 13 14 16 17 19 21 24 25 26 28 28 28 27 26 24 22 20 19 19 18 18 17 16 15 14 13 13 11 10 9 8 6 3 1 0 0 0 0 0 0 0 0 0 0 0 0 0 0 0 0 0 0 0 0 0 0 0 0 0 0 0 0 0 0 0 0 0 0 0 0 0 0 0 0
0 0 0 0 0 0 0 0 0 0 0 0 0 0 0 0 0 0 0 0 0 0 0 0 0 0 0 0 0 0 1 5 9 14 16 17 18 19 19 18 19 19 19 21 22 22 20 19 17 16 16 15 15 16 16 17 20 23 25 28 31 35 37 39 42 42 42 42 40 38 35 33 31 30 29 28 27 26 24 23 22 22 20 19 17 16 14 10 6 2 0 0 0 0 0 0 0 0 0 0 0 0 0 0 0 0 0 0 0 0 0 0 0 0 0 0 0 0 0 0 0 0 0 0 0 0 0 0 0
0 0 0 0 0 0 0 0 0 0 0 0 0 0 0 0 0 0 0 0 0 0 0 0 0 0 0 0 0 0 2 7 12 17 19 20 21 22 23 22 23 24 25 27 29 29 27 25 24 22 21 21 20 21 22 24 27 32 35 38 43 48 51 54 58 59 60 59 57 54 51 48 46 45 43 41 40 38 36 35 34 34 31 29 28 26 24 19 13 7 2 0 0 0 0 0 0 0 0 0 0 0 0 0 0 0 0 0 0 0 0 0 0 0 0 0 0 0 0 0 0 0 0 0 0 0 0 0 0
0 0 0 0 0 0 0 0 0 0 0 0 0 0 0 0 0 0 0 0 0 0 0 0 0 0 0 0 0 0 4 10 16 21 23 24 25 26 27 28 28 30 32 34 35 37 35 33 30 29 28 27 26 28 30 32 36 41 46 52 57 61 67 71 75 78 79 78 75 72 69 66 63 60 58 56 54 53 50 48 48 46 44 42 40 38 35 27 20 13 6 2 0 0 0 0 0 0 0 0 0 0 0 0 0 0 0 0 0 0 0 0 0 0 0 0 0 0 0 0 0 0 0 0 0 0 0 0 0
0 0 0 0 0 0 0 0 0 0 0 0 0 0 0 0 0 0 0 0 0 0 0 0 0 0 0 0 0 2 7 13 20 25 28 29 30 31 32 33 33 35 37 40 42 44 43 40 37 35 36 34 33 35 38 42 46 51 57 64 71 75 81 87 93 97 99 99 96 91 87 83 80 76 74 71 70 69 65 63 59 56 54 54 52 50 44 35 26 17 9 4 0 0 0 0 0 0 0 0 0 0 0 0 0 0 0 0 0 0 0 0 0 0 0 0 0 0 0 0 0 0 0 0 0 0 0 0 0
0 0 0 0 0 0 0 0 0 0 0 0 0 0 0 0 0 0 0 0 0 0 0 0 0 0 0 0 0 4 11 18 25 30 34 35 36 37 38 39 40 42 45 46 48 50 50 48 45 44 44 42 42 44 48 52 57 63 70 78 84 89 95 101 107 110 113 115 116 110 105 101 96 93 89 87 83 79 74 72 68 66 66 66 63 58 51 40 30 20 12 6 2 0 0 0 0 0 0 0 0 0 0 0 0 0 0 0 0 0 0 0 0 0 0 0 0 0 0 0 0 0 0 0 0 0 0 0 0
0 0 0 0 0 0 0 0 0 0 0 0 0 0 0 0 0 0 0 0 0 0 0 0 0 0 0 0 1 7 15 23 30 36 39 40 41 42 43 43 46 50 53 54 54 55 57 57 55 54 54 53 53 55 58 63 69 77 84 91 98 105 110 114 117 119 123 125 127 127 122 117 113 108 104 97 91 86 82 79 78 78 78 72 66 61 53 43 32 23 15 8 3 0 0 0 0 0 0 0 0 0 0 0 0 0 0 0 0 0 0 0 0 0 0 0 0 0 0 0 0 0 0 0 0 0 0 0 0
0 0 0 0 0 0 0 0 0 0 0 0 0 0 0 0 0 0 0 0 0 0 0 0 0 0 0 0 3 10 18 26 34 39 42 43 44 45 46 47 50 55 60 60 59 59 62 65 65 65 65 65 66 68 71 75 82 91 96 103 112 117 119 120 120 122 129 133 135 140 139 134 129 123 116 107 100 95 91 88 86 85 83 75 69 64 55 45 34 25 16 9 4 1 0 0 0 0 0 0 0 0 0 0 0 0 0 0 0 0 0 0 0 0 0 0 0 0 0 0 0 0 0 0 0 0 0 0 0
0 0 0 0 0 0 0 0 0 0 0 0 0 0 0 0 0 0 0 0 0 0 0 0 0 0 0 0 5 12 20 29 36 42 45 46 47 48 50 51 55 60 66 66 65 65 68 72 76 77 77 78 79 81 85 90 97 106 109 114 120 125 127 128 129 131 138 144 146 152 156 151 143 135 125 114 105 99 94 92 90 89 88 80 74 69 60 49 38 28 19 11 6 2 0 0 0 0 0 0 0 0 0 0 0 0 0 0 0 0 0 0 0 0 0 0 0 0 0 0 0 0 0 0 0 0 0 0 0
0 0 0 0 0 0 0 0 0 0 0 0 0 0 0 0 0 0 0 0 0 0 0 0 0 0 0 1 7 14 22 30 37 43 46 49 51 53 55 57 60 66 71 73 73 75 78 80 82 85 87 89 91 94 99 104 110 115 120 126 132 134 136 139 143 146 152 156 160 165 168 161 151 142 132 121 113 105 100 97 96 95 94 89 83 79 67 55 42 31 21 13 7 3 0 0 0 0 0 0 0 0 0 0 0 0 0 0 0 0 0 0 0 0 0 0 0 0 0 0 0 0 0 0 0 0 0 0 0
0 0 0 0 0 0 0 0 0 0 0 0 0 0 0 0 0 0 0 0 0 0 0 0 0 0 0 3 9 16 23 30 37 42 47 49 51 53 56 59 63 67 73 78 80 81 84 89 90 91 93 95 97 101 105 109 116 124 128 134 140 143 146 151 155 156 162 168 167 167 167 165 154 143 131 122 116 112 106 103 100 99 97 91 87 82 70 57 44 32 23 15 9 4 1 0 0 0 0 0 0 0 0 0 0 0 0 0 0 0 0 0 0 0 0 0 0 0 0 0 0 0 0 0 0 0 0 0 0
0 0 0 0 0 0 0 0 0 0 0 0 0 0 0 0 0 0 0 0 0 0 0 0 0 0 1 5 10 17 24 30 37 42 47 48 50 53 56 60 64 69 74 79 82 85 89 96 99 99 100 101 103 108 112 116 120 126 129 134 141 149 158 164 167 167 171 173 168 166 166 167 155 143 133 125 121 119 115 111 107 104 101 96 92 87 74 60 47 35 25 17 10 5 1 0 0 0 0 0 0 0 0 0 0 0 0 0 0 0 0 0 0 0 0 0 0 0 0 0 0 0 0 0 0 0 0 0 0
0 0 0 0 0 0 0 0 0 0 0 0 0 0 0 0 0 0 0 0 0 0 0 0 0 0 2 7 12 19 25 31 36 41 46 48 51 54 56 60 65 71 76 81 85 89 92 98 102 106 110 110 110 114 120 122 124 127 131 138 145 152 161 175 180 179 179 179 172 168 165 165 155 145 137 131 129 128 123 119 116 113 110 106 103 97 83 67 52 39 29 19 12 6 2 0 0 0 0 0 0 0 0 0 0 0 0 0 0 0 0 0 0 0 0 0 0 0 0 0 0 0 0 0 0 0 0 0 0
0 0 0 0 0 0 0 0 0 0 0 0 0 0 0 0 0 0 0 0 0 0 0 0 0 1 4 9 13 19 24 30 36 40 44 46 49 53 56 60 66 72 75 79 84 88 92 99 105 110 114 113 113 119 127 125 127 129 129 135 149 156 165 180 189 187 187 186 177 171 166 164 156 148 143 140 138 133 126 124 121 119 117 115 112 106 93 74 57 44 30 20 13 7 3 0 0 0 0 0 0 0 0 0 0 0 0 0 0 0 0 0 0 0 0 0 0 0 0 0 0 0 0 0 0 0 0 0 0
0 0 0 0 0 0 0 0 0 0 0 0 0 0 0 0 0 0 0 0 0 0 0 0 1 3 7 10 15 19 24 29 34 38 41 43 46 51 56 59 66 72 75 80 84 88 93 102 109 114 119 119 118 125 133 129 131 134 132 138 153 163 172 187 196 194 196 194 185 178 171 168 160 154 150 148 147 139 132 130 126 123 122 120 118 112 98 81 63 48 33 22 14 8 4 0 0 0 0 0 0 0 0 0 0 0 0 0 0 0 0 0 0 0 0 0 0 0 0 0 0 0 0 0 0 0 0 0 0
0 0 0 0 0 0 0 0 0 0 0 0 0 0 0 0 0 0 0 0 0 0 0 2 4 7 9 13 16 20 24 28 32 36 39 42 45 50 55 60 68 73 78 83 89 93 99 107 118 123 127 128 127 134 140 137 139 142 140 146 161 176 186 200 208 207 208 204 195 188 183 182 173 166 162 159 157 147 140 139 136 133 132 130 127 120 105 88 69 52 37 25 17 10 5 1 0 0 0 0 0 0 0 0 0 0 0 0 0 0 0 0 0 0 0 0 0 0 0 0 0 0 0 0 0 0 0 0 0
0 0 0 0 0 0 0 0 0 0 0 0 0 0 0 0 0 0 0 0 0 2 3 5 8 10 13 15 18 21 24 27 31 34 37 41 45 50 54 60 67 75 82 89 95 100 106 114 122 129 136 135 135 140 147 144 147 150 150 157 169 183 197 211 224 225 223 216 208 203 202 201 188 178 170 165 162 155 149 147 147 146 144 141 137 128 111 92 74 58 43 31 21 12 6 1 0 0 0 0 0 0 0 0 0 0 0 0 0 0 0 0 0 0 0 0 0 0 0 0 0 0 0 0 0 0 0 0 0
0 0 0 0 0 0 0 0 0 0 0 0 0 0 0 0 0 0 1 2 4 6 8 10 12 14 16 18 20 22 24 26 29 32 35 38 42 49 53 59 67 77 87 95 102 108 115 122 128 133 140 140 139 143 150 150 154 158 160 168 178 190 205 224 236 242 238 231 225 222 221 210 197 187 179 173 169 165 161 159 157 155 151 148 145 133 115 97 79 64 49 35 23 14 7 2 0 0 0 0 0 0 0 0 0 0 0 0 0 0 0 0 0 0 0 0 0 0 0 0 0 0 0 0 0 0 0 0 0
0 0 0 0 0 0 0 0 0 0 0 0 0 0 0 0 1 2 5 7 10 12 14 15 17 18 19 20 22 23 24 26 28 31 34 37 42 48 54 60 69 79 91 101 108 113 120 129 136 139 144 144 142 147 153 155 160 165 168 177 191 206 224 243 249 254 259 252 245 243 244 227 215 204 195 188 182 176 172 172 172 168 163 157 152 136 119 102 85 70 55 40 28 17 8 3 0 0 0 0 0 0 0 0 0 0 0 0 0 0 0 0 0 0 0 0 0 0 0 0 0 0 0 0 0 0 0 0 0
0 0 0 0 0 0 1 1 1 1 1 1 1 1 2 3 4 7 10 13 16 18 20 21 22 22 22 23 24 24 25 26 28 30 34 37 42 49 55 61 71 83 94 102 107 111 119 127 137 143 144 147 149 152 155 160 167 170 175 187 206 229 251 262 261 263 272 278 270 261 252 242 232 223 216 208 200 191 185 187 190 178 171 166 155 139 123 107 92 76 57 41 29 20 10 3 0 0 0 0 0 0 0 0 0 0 0 0 0 0 0 0 0 0 0 0 0 0 0 0 0 0 0 0 0 0 0 0 0
0 0 0 1 1 2 2 2 2 3 3 3 3 3 4 6 9 12 16 19 22 24 25 26 26 26 26 26 26 26 26 27 28 30 34 38 44 50 56 64 74 85 92 99 107 111 118 127 137 146 145 143 144 149 156 165 171 176 182 197 222 247 269 278 266 263 272 285 278 269 258 247 238 230 223 216 213 207 199 203 202 187 179 175 159 142 127 113 98 80 58 42 30 21 11 4 0 0 0 0 0 0 0 0 0 0 0 0 0 0 0 0 0 0 0 0 0 0 0 0 0 0 0 0 0 0 0 0 0
0 0 1 2 3 3 4 4 4 5 5 5 5 6 8 10 13 17 22 25 27 29 30 31 30 29 29 29 28 28 28 28 29 31 35 40 45 51 58 65 75 87 93 100 108 112 120 129 139 150 148 146 146 151 161 170 177 184 192 209 238 253 265 274 259 255 265 279 277 277 268 259 251 244 238 231 230 224 215 219 218 202 194 184 166 149 133 118 104 84 61 45 32 23 13 5 1 0 0 0 0 0 0 0 0 0 0 0 0 0 0 0 0 0 0 0 0 0 0 0 0 0 0 0 0 0 0 0 0
0 1 2 3 4 5 5 6 6 7 7 7 8 9 10 13 16 21 26 30 32 34 34 33 33 32 32 31 31 31 31 31 32 34 38 43 48 54 61 68 78 88 93 100 109 114 121 131 143 155 156 153 153 159 170 175 184 196 209 229 246 247 256 265 257 253 262 276 279 283 285 277 271 267 262 255 252 239 231 234 240 224 215 195 175 157 140 123 108 87 65 48 35 25 16 7 2 0 0 0 0 0 0 0 0 0 0 0 0 0 0 0 0 0 0 0 0 0 0 0 0 0 0 0 0 0 0 0 0
1 2 3 4 5 6 7 7 8 9 9 9 10 11 13 15 19 24 29 33 35 37 36 35 35 34 34 34 34 34 34 34 35 37 41 46 52 59 64 70 80 89 92 99 108 114 121 132 144 156 164 162 161 169 177 180 192 209 229 244 242 240 245 256 256 252 261 274 283 283 278 275 275 275 277 277 266 254 245 248 257 245 230 206 184 165 146 128 111 88 67 51 38 27 18 9 3 0 0 0 0 0 0 0 0 0 0 0 0 0 0 0 0 0 0 0 0 0 0 0 0 0 0 0 0 0 0 0 0
1 2 4 5 6 7 8 9 9 10 11 11 12 13 15 18 22 27 33 35 38 40 39 37 37 37 36 36 36 37 37 36 37 39 43 49 56 62 65 71 79 88 90 97 105 111 118 128 140 150 156 159 161 171 184 188 201 221 244 248 241 235 237 248 254 250 260 273 275 272 266 263 267 276 284 287 283 269 260 260 267 259 238 214 191 171 151 132 114 89 69 53 39 28 19 11 4 0 0 0 0 0 0 0 0 0 0 0 0 0 0 0 0 0 0 0 0 0 0 0 0 0 0 0 0 0 0 0 0
1 3 4 6 7 8 9 10 11 12 13 13 14 15 18 20 24 30 35 38 40 42 42 41 40 39 38 39 40 42 40 40 40 42 46 53 60 65 69 74 81 86 90 95 101 108 115 123 132 140 146 149 151 160 173 188 209 227 249 247 246 235 233 241 252 253 262 266 264 263 256 253 258 271 285 295 297 288 278 275 276 265 242 219 198 178 158 138 115 91 72 56 42 30 20 12 5 1 0 0 0 0 0 0 0 0 0 0 0 0 0 0 0 0 0 0 0 0 0 0 0 0 0 0 0 0 0 0 0
1 3 4 6 7 9 10 11 12 13 14 15 15 17 19 23 27 33 38 40 42 43 43 42 42 41 40 41 43 46 44 43 43 45 50 56 64 68 70 73 79 85 90 94 97 100 106 114 122 130 136 140 143 149 162 181 205 229 244 240 246 236 231 233 240 248 253 254 254 255 249 244 251 267 283 290 296 294 284 278 275 264 243 218 195 175 160 142 116 93 70 53 41 30 21 13 6 1 0 0 0 0 0 0 0 0 0 0 0 0 0 0 0 0 0 0 0 0 0 0 0 0 0 0 0 0 0 0 0
1 2 4 6 7 9 10 12 13 14 15 16 17 18 21 26 30 36 41 43 45 45 45 44 44 44 43 44 47 51 49 48 48 50 54 61 69 72 71 72 78 85 89 93 94 95 99 106 115 121 126 129 131 138 153 174 199 222 238 234 241 236 229 229 233 240 246 249 250 252 246 241 247 265 279 284 288 285 273 266 263 251 231 211 188 169 155 140 115 89 67 51 40 30 21 13 7 2 0 0 0 0 0 0 0 0 0 0 0 0 0 0 0 0 0 0 0 0 0 0 0 0 0 0 0 0 0 0 0
0 2 4 6 7 9 10 12 14 15 17 18 18 20 23 28 33 38 44 46 48 48 48 47 48 49 48 50 52 56 54 54 54 56 60 66 74 78 77 79 84 89 89 92 93 93 96 104 111 115 120 124 126 132 146 167 192 219 239 236 241 237 232 234 240 248 254 257 257 257 248 243 248 264 281 285 285 277 262 254 251 235 215 196 179 165 149 134 111 87 67 52 41 32 23 15 9 4 0 0 0 0 0 0 0 0 0 0 0 0 0 0 0 0 0 0 0 0 0 0 0 0 0 0 0 0 0 0 0
0 2 3 5 7 9 10 12 14 16 17 18 20 22 25 30 35 41 48 51 52 52 52 51 52 53 54 57 58 60 60 62 60 62 67 74 81 85 86 88 90 90 89 91 96 93 95 103 101 104 111 118 123 128 140 159 186 219 246 244 242 241 241 239 238 242 251 258 261 258 251 248 252 264 276 281 284 269 250 241 238 216 197 181 166 152 142 127 105 85 67 54 43 34 25 17 11 5 1 0 0 0 0 0 0 0 0 0 0 0 0 0 0 0 0 0 0 0 0 0 0 0 0 0 0 0 0 0 0
0 1 3 5 7 9 10 12 14 16 17 19 21 23 27 32 37 43 51 54 56 57 56 56 57 58 59 62 64 65 67 71 69 72 77 83 89 92 93 94 95 95 93 92 96 93 95 99 95 96 104 113 119 126 136 153 180 213 232 233 239 240 239 238 236 241 251 261 266 264 259 256 259 267 274 277 281 262 240 230 222 198 180 165 147 135 127 116 99 81 67 54 44 34 26 19 12 7 3 0 0 0 0 0 0 0 0 0 0 0 0 0 0 0 0 0 0 0 0 0 0 0 0 0 0 0 0 0 0
0 0 2 4 6 8 10 12 15 17 18 20 22 25 29 35 39 46 53 57 59 61 61 62 63 65 67 70 71 70 73 78 78 80 86 93 97 97 97 97 100 104 101 99 99 95 96 98 94 96 103 110 116 124 135 152 178 203 224 234 242 241 242 244 247 254 265 274 279 277 272 268 269 275 280 279 279 256 231 216 205 182 163 148 133 121 113 102 88 76 64 53 44 35 27 21 15 9 4 1 0 0 0 0 0 0 0 0 0 0 0 0 0 0 0 0 0 0 0 0 0 0 0 0 0 0 0 0 0
0 0 1 3 6 8 10 12 15 17 19 21 24 27 31 36 42 49 55 58 61 64 65 66 68 69 71 75 77 76 77 79 82 86 92 99 106 104 101 100 103 110 114 109 103 99 98 99 98 99 103 107 111 117 130 148 171 195 217 235 237 238 243 253 266 280 289 293 295 293 288 283 283 289 293 287 268 245 221 203 188 167 148 132 118 107 98 88 77 67 59 51 43 36 29 23 17 11 7 3 0 0 0 0 0 0 0 0 0 0 0 0 0 0 0 0 0 0 0 0 0 0 0 0 0 0 0 0 0
0 0 1 3 5 7 9 12 15 17 19 22 24 27 31 37 43 49 55 58 62 65 68 70 72 73 76 80 82 82 82 82 83 87 95 105 115 112 107 104 108 114 117 110 105 101 99 99 100 103 104 104 106 111 120 135 157 188 199 224 232 238 247 265 288 299 314 315 313 311 305 299 296 302 290 271 253 234 211 191 172 153 134 117 103 93 85 77 67 59 52 46 41 35 30 24 19 14 9 5 2 0 0 0 0 0 0 0 0 0 0 0 0 0 0 0 0 0 0 0 0 0 0 0 0 0 0 0 0
0 0 0 2 4 6 9 11 14 17 19 22 24 27 31 37 43 50 56 60 64 68 72 74 76 78 81 86 89 89 89 89 90 94 103 114 124 121 115 112 115 120 121 114 108 103 99 99 100 102 102 101 103 108 116 130 150 180 192 215 237 246 258 279 305 317 333 333 330 328 322 315 309 301 281 261 243 223 200 178 158 139 122 104 91 81 75 68 60 53 48 42 38 34 31 26 21 16 12 8 4 1 0 0 0 0 0 0 0 0 0 0 0 0 0 0 0 0 0 0 0 0 0 0 0 0 0 0 0
0 0 0 1 3 5 8 11 14 16 19 22 24 27 32 38 44 51 57 62 66 72 75 77 82 83 85 91 98 98 99 100 103 108 116 124 132 131 126 123 125 129 130 121 113 104 100 100 101 101 100 98 99 105 115 131 148 168 193 217 238 259 275 296 319 338 347 349 347 347 345 333 316 298 279 259 239 217 193 169 145 124 108 94 81 73 67 63 57 50 44 40 36 33 30 27 23 19 15 11 7 3 1 0 0 0 0 0 0 0 0 0 0 0 0 0 0 0 0 0 0 0 0 0 0 0 0 0 0
0 0 0 1 2 5 7 10 13 16 19 22 25 28 33 39 45 52 58 64 69 73 75 79 86 89 91 96 101 104 105 106 109 113 121 130 138 142 139 137 137 138 135 126 116 107 103 103 102 99 99 95 95 102 115 133 146 155 169 192 228 252 277 304 327 346 356 357 352 348 351 325 307 297 268 244 223 202 179 159 134 111 95 84 73 65 60 54 50 46 41 37 35 32 29 27 24 21 18 13 9 5 2 0 0 0 0 0 0 0 0 0 0 0 0 0 0 0 0 0 0 0 0 0 0 0 0 0 0
0 0 0 1 2 4 7 10 13 16 19 22 25 29 35 41 46 52 58 65 70 74 77 82 90 93 94 99 103 107 110 112 115 120 128 137 143 148 150 150 147 143 138 130 122 114 109 108 105 99 98 92 92 99 114 134 144 148 156 176 213 243 268 295 317 334 346 350 348 349 356 325 307 299 266 238 216 193 170 150 126 103 87 77 67 59 54 49 45 43 40 36 35 33 30 28 26 23 19 15 11 7 3 1 0 0 0 0 0 0 0 0 0 0 0 0 0 0 0 0 0 0 0 0 0 0 0 0 0
0 0 0 1 2 4 7 10 13 16 20 23 27 31 36 41 47 53 60 65 70 76 82 89 93 97 99 104 108 112 116 119 122 128 136 145 151 154 155 154 151 147 143 138 131 124 119 116 106 98 98 90 87 95 111 134 143 148 157 176 207 239 267 294 314 326 340 350 354 354 351 327 310 297 276 247 219 193 168 146 123 101 85 73 61 55 52 47 43 41 39 37 35 33 30 28 27 24 20 16 12 8 5 2 0 0 0 0 0 0 0 0 0 0 0 0 0 0 0 0 0 0 0 0 0 0 0 0 0
0 0 0 1 2 4 7 10 13 17 21 24 27 31 36 41 47 53 59 65 71 79 85 92 96 97 99 105 112 116 121 124 127 134 144 153 155 157 157 155 152 150 147 144 141 136 130 119 107 98 98 88 84 92 110 134 145 153 166 182 208 235 267 301 315 325 343 356 351 346 337 324 307 287 266 244 218 194 170 146 123 103 85 70 59 52 50 47 44 43 40 37 34 33 31 30 28 25 21 17 13 9 5 2 0 0 0 0 0 0 0 0 0 0 0 0 0 0 0 0 0 0 0 0 0 0 0 0 0
0 0 0 1 3 5 8 11 14 18 22 25 28 32 37 42 47 53 60 65 72 81 86 93 98 98 99 105 114 121 126 129 132 139 150 156 158 159 159 157 155 154 152 149 146 142 135 124 110 100 101 91 85 94 113 139 150 160 163 178 209 236 266 304 320 329 348 348 340 337 334 326 309 286 261 241 217 195 172 149 125 104 86 71 60 54 52 50 47 45 41 38 36 34 33 32 30 27 23 18 14 10 6 3 0 0 0 0 0 0 0 0 0 0 0 0 0 0 0 0 0 0 0 0 0 0 0 0 0
0 0 0 2 4 6 9 12 16 20 24 26 30 34 39 44 49 55 62 67 74 83 90 97 102 102 105 111 119 127 134 138 141 148 158 166 168 169 167 165 162 161 158 156 154 152 145 133 119 109 109 100 95 103 121 146 160 169 183 199 224 254 286 314 325 335 351 365 359 354 348 336 319 294 269 245 221 199 177 154 131 110 93 77 66 60 57 56 53 50 46 43 40 39 37 36 33 30 25 21 16 12 8 4 1 0 0 0 0 0 0 0 0 0 0 0 0 0 0 0 0 0 0 0 0 0 0 0 0
0 0 1 3 5 8 11 15 18 22 25 28 31 35 40 46 52 58 64 69 76 85 95 105 107 109 113 119 126 133 142 152 156 163 171 179 183 184 179 175 172 170 167 165 165 160 154 148 134 122 119 115 111 119 132 153 176 182 194 214 248 268 293 319 331 343 356 365 367 364 356 344 329 311 278 247 224 204 182 161 140 120 103 88 76 70 66 63 60 56 53 49 47 45 43 41 38 34 29 24 19 14 9 5 2 0 0 0 0 0 0 0 0 0 0 0 0 0 0 0 0 0 0 0 0 0 0 0 0
0 1 3 5 8 11 14 18 21 25 27 30 33 36 41 47 54 61 67 72 79 88 98 108 112 117 123 129 135 142 153 165 168 174 182 189 194 201 195 189 186 181 174 169 170 164 158 162 150 138 132 131 130 135 145 161 186 205 216 238 281 293 310 330 345 358 368 372 373 370 363 353 337 318 280 250 228 209 189 169 151 133 117 102 90 82 78 73 69 65 61 58 54 50 48 46 42 38 32 27 22 17 12 7 3 0 0 0 0 0 0 0 0 0 0 0 0 0 0 0 0 0 0 0 0 0 0 0 0
0 2 5 7 10 14 17 21 24 27 29 32 35 39 44 50 56 63 70 75 83 92 103 113 118 125 132 140 148 158 164 171 175 180 186 191 195 203 196 190 187 182 177 173 174 172 167 169 169 157 150 144 143 149 158 173 196 220 244 269 310 317 331 351 369 383 391 396 387 377 369 357 341 319 282 254 234 218 199 180 162 147 133 119 108 100 93 87 81 76 71 66 62 58 55 52 48 43 36 31 25 19 14 8 4 1 0 0 0 0 0 0 0 0 0 0 0 0 0 0 0 0 0 0 0 0 0 0 0
2 5 7 10 14 17 20 24 27 30 32 35 37 41 46 52 57 65 73 80 88 97 107 118 125 134 143 153 166 176 178 180 183 188 193 193 195 204 198 190 187 185 181 178 177 176 173 178 181 174 161 152 151 159 171 189 212 240 268 293 322 334 350 362 374 385 395 401 400 393 382 369 349 318 286 260 244 228 203 187 173 161 150 142 131 122 114 103 95 89 83 76 71 67 63 60 56 49 42 35 28 22 16 11 6 2 0 0 0 0 0 0 0 0 0 0 0 0 0 0 0 0 0 0 0 0 0 0 0
4 7 11 14 17 20 23 26 30 32 34 36 39 43 48 52 57 65 75 81 90 98 108 119 128 139 149 162 176 186 189 191 189 193 204 198 197 208 203 193 191 190 188 185 181 178 176 189 186 181 169 160 160 171 188 208 234 267 295 316 336 339 346 357 367 375 385 389 389 389 394 372 350 322 293 269 257 235 211 198 187 178 170 163 148 138 132 122 111 104 95 86 82 75 70 66 63 56 47 39 32 24 18 13 8 4 1 0 0 0 0 0 0 0 0 0 0 0 0 0 0 0 0 0 0 0 0 0 0
7 10 14 17 20 23 26 29 32 34 35 37 40 43 47 51 57 64 74 81 89 99 109 120 130 142 154 166 181 194 203 208 205 209 218 210 209 219 213 202 200 200 199 196 194 191 191 205 200 195 184 176 177 189 208 234 263 297 324 345 348 344 346 352 359 365 373 377 376 377 384 378 361 335 307 284 274 252 229 217 209 200 194 187 171 160 154 144 131 121 110 100 94 86 78 74 70 62 53 44 36 28 21 15 10 5 2 0 0 0 0 0 0 0 0 0 0 0 0 0 0 0 0 0 0 0 0 0 0
9 13 17 21 24 26 29 31 34 37 37 38 40 43 47 51 56 63 73 81 90 100 111 121 132 144 153 166 182 202 211 223 233 237 235 232 230 239 229 218 216 215 214 215 220 225 225 223 223 212 204 201 204 217 240 270 307 330 355 373 364 359 355 354 355 358 365 369 363 364 371 377 378 354 330 310 297 278 260 249 241 234 228 216 200 189 178 167 154 142 129 117 106 97 88 82 77 70 60 49 40 31 24 18 12 7 3 0 0 0 0 0 0 0 0 0 0 0 0 0 0 0 0 0 0 0 0 0 0
11 15 20 24 27 29 31 34 37 39 39 40 40 42 45 50 55 63 72 81 91 102 112 121 133 141 149 163 180 200 219 231 243 255 258 259 258 264 250 239 236 236 235 240 255 242 238 235 231 226 225 228 234 248 274 307 339 361 381 382 362 344 331 322 318 318 336 351 353 352 359 368 375 371 355 339 324 309 296 287 280 271 262 248 230 217 206 191 174 162 145 129 118 108 99 90 83 75 64 53 43 34 27 20 14 9 5 1 0 0 0 0 0 0 0 0 0 0 0 0 0 0 0 0 0 0 0 0 0
13 17 22 26 29 32 34 36 39 41 40 40 40 41 44 49 54 62 71 81 91 100 109 118 131 138 146 160 177 195 212 228 243 259 277 281 282 291 274 263 261 256 248 245 255 236 231 233 235 237 242 250 259 273 300 333 368 392 413 401 373 345 322 305 295 293 312 333 339 346 352 362 372 381 363 344 328 316 307 299 293 282 267 251 236 225 216 208 196 185 165 145 132 120 108 97 87 78 68 56 46 37 30 23 17 11 7 3 0 0 0 0 0 0 0 0 0 0 0 0 0 0 0 0 0 0 0 0 0
15 19 23 28 31 33 35 37 40 42 41 40 39 40 43 48 54 61 68 77 87 97 105 114 126 138 149 163 177 193 208 223 238 254 273 293 295 288 277 269 267 266 262 255 252 245 242 239 238 242 256 273 279 294 321 357 396 412 427 407 392 366 335 307 287 280 297 320 330 347 353 364 365 365 351 336 326 314 304 297 284 272 261 251 242 232 222 213 207 200 179 160 147 134 120 106 92 80 70 58 48 40 32 26 19 14 9 4 1 0 0 0 0 0 0 0 0 0 0 0 0 0 0 0 0 0 0 0 0
16 20 24 28 32 34 35 37 40 41 40 39 38 39 41 45 50 56 64 70 80 92 100 109 120 131 143 157 173 188 200 211 223 236 251 268 287 284 280 275 278 285 267 259 254 237 236 252 242 246 269 292 292 308 339 379 408 421 439 414 404 384 345 317 287 276 289 313 327 350 350 332 330 336 330 320 307 295 286 282 270 258 252 251 235 228 229 217 211 211 190 171 159 146 125 109 95 83 71 60 50 41 33 27 20 15 10 5 2 0 0 0 0 0 0 0 0 0 0 0 0 0 0 0 0 0 0 0 0
16 20 24 28 32 34 35 37 39 40 39 37 37 37 39 42 46 52 61 66 75 87 96 105 114 123 134 148 164 179 190 198 206 218 233 250 271 292 290 288 292 294 269 263 265 240 239 264 254 259 285 309 306 323 356 396 419 432 450 423 408 382 341 317 292 278 289 311 327 335 318 302 302 310 309 303 287 278 272 270 258 247 244 243 226 221 227 220 215 216 197 177 166 150 129 111 98 85 73 61 51 42 34 27 21 16 11 6 2 0 0 0 0 0 0 0 0 0 0 0 0 0 0 0 0 0 0 0 0
17 20 24 28 32 35 36 38 39 39 37 36 35 36 37 40 44 50 57 63 72 83 94 103 112 121 131 145 161 177 188 196 203 214 229 245 266 290 315 314 316 317 299 292 287 271 271 285 276 282 309 332 329 342 369 403 426 449 463 436 418 386 345 322 305 291 299 311 305 310 300 289 290 296 292 285 274 265 259 262 253 243 240 239 224 220 227 219 215 217 201 181 170 152 132 115 101 87 74 62 52 43 35 28 22 16 12 7 3 0 0 0 0 0 0 0 0 0 0 0 0 0 0 0 0 0 0 0 0
17 20 24 28 32 35 37 38 40 37 35 34 34 34 35 39 44 48 54 60 69 78 86 95 107 119 129 144 158 169 185 197 202 214 228 244 263 292 326 349 345 333 321 315 315 304 301 299 301 312 340 361 357 365 381 404 430 458 479 456 432 386 349 328 318 313 306 293 287 286 283 274 276 287 278 267 263 253 247 251 253 242 238 234 221 218 225 214 211 212 201 183 171 150 132 117 103 88 75 62 51 42 34 28 22 16 12 7 3 0 0 0 0 0 0 0 0 0 0 0 0 0 0 0 0 0 0 0 0
16 20 24 28 32 33 33 34 36 34 31 31 30 30 32 35 39 44 50 58 66 73 79 86 98 112 125 137 147 159 177 197 202 214 228 243 262 292 321 338 362 349 329 327 339 316 312 318 328 343 372 391 388 391 397 407 429 462 487 468 431 388 357 340 331 315 293 280 273 266 258 252 253 267 261 250 250 238 233 242 248 239 234 226 215 212 216 206 203 203 192 179 164 146 129 117 103 87 74 61 49 40 32 26 20 15 11 6 3 0 0 0 0 0 0 0 0 0 0 0 0 0 0 0 0 0 0 0 0
15 19 24 28 30 30 30 31 32 30 28 28 28 27 29 32 37 43 48 55 63 69 75 82 93 106 117 131 142 155 174 193 202 215 230 246 264 292 318 336 367 369 353 352 364 344 342 349 361 378 407 406 397 403 415 427 438 459 468 457 435 401 377 362 340 311 288 272 260 249 239 232 231 244 239 235 232 217 210 220 237 232 224 219 207 204 206 198 195 192 181 170 156 139 125 114 101 86 73 59 47 37 30 23 18 13 9 5 2 0 0 0 0 0 0 0 0 0 0 0 0 0 0 0 0 0 0 0 0
13 17 22 26 27 27 28 29 28 27 26 25 25 26 28 31 36 41 46 51 59 69 73 80 91 100 107 120 136 154 171 187 203 218 237 257 274 295 314 336 358 377 381 380 385 377 377 388 404 422 425 407 400 413 439 462 456 448 444 441 433 425 410 381 341 310 285 264 247 234 228 223 221 223 217 219 216 198 189 199 217 220 210 204 200 196 194 193 191 183 168 156 144 131 119 110 98 83 70 56 44 35 27 21 16 12 8 4 2 0 0 0 0 0 0 0 0 0 0 0 0 0 0 0 0 0 0 0 0
10 14 18 22 22 22 22 22 23 22 22 22 23 24 27 29 33 39 43 48 55 65 72 78 89 93 99 110 124 140 159 180 201 218 232 241 256 285 304 319 345 373 400 403 402 403 405 410 419 435 424 411 407 426 451 452 441 431 426 429 428 422 406 381 346 312 286 261 240 226 222 210 202 198 199 206 202 183 172 183 199 199 195 186 180 177 180 172 169 167 154 141 132 122 112 104 95 80 67 53 42 32 24 18 14 10 6 4 1 0 0 0 0 0 0 0 0 0 0 0 0 0 0 0 0 0 0 0 0
7 10 14 16 17 17 17 17 19 19 19 20 22 23 26 29 33 39 43 48 55 64 71 77 86 89 94 105 117 133 151 173 194 212 225 234 250 278 297 312 338 368 396 417 416 415 418 423 433 448 436 425 422 439 461 460 445 433 424 424 425 421 393 373 344 312 285 259 236 220 214 199 189 186 189 197 193 173 162 172 186 185 180 171 164 160 164 157 154 151 140 129 122 113 105 98 90 76 63 50 39 30 22 16 12 9 5 3 1 0 0 0 0 0 0 0 0 0 0 0 0 0 0 0 0 0 0 0 0
3 5 8 10 11 12 12 14 16 16 17 19 21 24 26 30 35 42 45 50 57 64 72 79 85 90 96 105 116 129 146 167 187 204 221 236 253 275 289 307 335 367 387 413 431 428 431 439 451 459 448 438 435 447 471 479 467 451 439 435 430 402 371 345 323 298 273 247 225 211 201 194 188 188 191 196 182 164 155 165 174 171 166 157 149 145 147 149 146 136 127 120 113 106 99 93 84 71 59 46 36 28 21 15 11 8 5 2 0 0 0 0 0 0 0 0 0 0 0 0 0 0 0 0 0 0 0 0 0
0 1 3 4 6 8 9 10 12 13 15 17 21 23 26 30 35 41 45 51 57 65 71 77 85 93 101 109 117 127 142 161 181 197 211 225 242 260 280 302 330 355 374 404 441 437 434 439 447 439 430 423 421 428 443 460 471 463 455 449 426 390 357 324 294 268 251 241 221 208 194 184 178 178 183 180 163 150 143 151 160 157 154 144 136 131 131 132 126 119 108 101 98 95 91 86 77 66 55 43 33 25 20 15 10 7 4 2 0 0 0 0 0 0 0 0 0 0 0 0 0 0 0 0 0 0 0 0 0
0 0 0 1 2 4 5 7 9 11 13 16 20 23 27 31 36 41 46 51 57 66 72 79 88 97 106 112 119 127 139 156 174 190 201 212 227 246 267 289 317 338 356 384 420 426 423 422 420 415 409 404 404 409 420 436 455 465 456 447 417 379 345 309 276 250 236 229 217 206 194 184 178 178 175 165 150 139 134 140 145 145 143 135 127 122 120 115 107 103 93 86 84 83 81 77 71 61 51 39 30 23 18 14 9 6 3 1 0 0 0 0 0 0 0 0 0 0 0 0 0 0 0 0 0 0 0 0 0
0 0 0 0 0 1 3 5 7 9 12 16 20 23 28 32 37 43 47 52 58 67 74 81 85 90 95 102 113 125 137 149 161 173 184 196 209 227 247 268 294 317 339 362 386 397 398 399 398 394 392 393 393 397 403 416 437 459 456 436 403 369 335 300 269 245 231 226 214 198 184 172 167 166 166 157 145 135 129 133 131 130 128 123 118 112 106 100 93 88 81 76 75 74 72 70 65 57 47 36 28 22 16 11 8 5 2 1 0 0 0 0 0 0 0 0 0 0 0 0 0 0 0 0 0 0 0 0 0
0 0 0 0 0 0 1 2 5 7 11 15 19 23 28 33 40 46 49 53 59 68 77 79 80 81 84 92 106 112 124 140 148 159 170 182 196 212 232 252 275 300 325 340 356 372 378 373 367 364 364 365 367 379 389 398 420 449 432 407 379 352 325 296 268 245 232 219 200 185 172 163 159 160 163 153 143 134 128 126 119 117 116 110 104 98 93 88 82 77 72 68 67 66 64 63 59 51 42 34 26 19 13 9 6 3 1 0 0 0 0 0 0 0 0 0 0 0 0 0 0 0 0 0 0 0 0 0 0
0 0 0 0 0 0 0 1 3 5 9 13 19 23 28 35 42 48 51 55 60 68 77 78 78 76 77 86 97 100 112 129 138 147 159 171 184 200 218 235 258 285 308 322 337 351 357 352 346 343 344 346 348 360 376 384 406 433 416 390 365 341 317 293 268 247 233 214 195 180 168 160 156 157 156 146 136 129 123 116 110 107 106 99 93 87 83 79 73 68 64 61 60 59 58 57 53 45 38 30 23 17 11 7 5 2 1 0 0 0 0 0 0 0 0 0 0 0 0 0 0 0 0 0 0 0 0 0 0
0 0 0 0 0 0 0 0 1 4 8 13 19 24 30 36 43 49 53 56 61 69 77 78 79 79 80 88 94 98 108 122 132 140 151 163 176 190 207 225 246 271 295 310 321 334 341 338 335 334 334 334 336 349 364 370 392 423 411 386 361 336 312 290 271 250 232 213 196 183 173 166 161 159 155 143 132 125 118 110 104 101 100 93 87 82 77 73 67 62 58 56 55 54 53 52 47 41 34 27 21 15 10 6 4 2 0 0 0 0 0 0 0 0 0 0 0 0 0 0 0 0 0 0 0 0 0 0 0
0 0 0 0 0 0 0 0 0 3 7 12 19 25 32 39 46 51 55 59 64 71 78 80 83 85 87 90 94 100 108 114 121 130 139 151 163 179 197 214 235 258 282 297 306 316 324 325 327 328 327 325 326 340 354 356 375 403 406 386 358 330 305 285 260 239 223 210 198 188 180 168 162 159 156 142 130 121 113 106 100 97 98 91 85 80 75 70 64 59 55 52 51 50 49 47 43 37 30 24 19 13 8 5 3 1 0 0 0 0 0 0 0 0 0 0 0 0 0 0 0 0 0 0 0 0 0 0 0
0 0 0 0 0 0 0 0 0 2 6 11 18 25 32 39 47 53 57 60 65 72 78 82 86 86 87 89 93 97 102 106 111 119 128 139 152 169 189 205 225 247 270 285 294 302 310 315 320 323 322 318 318 333 346 344 361 385 389 370 349 322 296 275 247 226 214 206 199 194 182 171 165 162 158 142 129 119 110 103 97 92 90 84 78 73 70 67 61 56 52 49 48 46 45 44 39 33 27 21 16 11 7 4 2 0 0 0 0 0 0 0 0 0 0 0 0 0 0 0 0 0 0 0 0 0 0 0 0
0 0 0 0 0 0 0 0 0 1 4 10 16 23 31 39 47 55 58 60 65 72 79 80 82 80 80 82 86 91 96 101 106 112 122 133 147 163 182 200 218 237 257 274 284 295 303 309 316 319 313 306 303 319 337 336 350 373 379 361 340 312 285 265 240 221 210 204 199 198 191 182 176 172 162 144 129 117 107 99 93 86 82 79 72 67 63 61 59 54 49 47 45 44 42 40 34 29 23 17 13 8 5 3 1 0 0 0 0 0 0 0 0 0 0 0 0 0 0 0 0 0 0 0 0 0 0 0 0
0 0 0 0 0 0 0 0 0 0 3 8 14 21 28 38 47 56 58 61 65 73 78 77 78 77 76 79 83 85 91 97 101 108 118 130 144 158 173 189 205 222 240 257 274 289 299 305 304 301 301 289 284 299 319 328 341 362 372 354 329 300 274 250 230 214 208 204 199 199 202 198 191 185 168 148 130 114 102 96 89 82 78 76 66 60 58 56 54 52 47 44 43 41 38 33 28 24 19 14 10 6 4 2 0 0 0 0 0 0 0 0 0 0 0 0 0 0 0 0 0 0 0 0 0 0 0 0 0
0 0 0 0 0 0 0 0 0 0 2 7 12 18 26 37 47 57 59 61 66 73 77 75 75 75 74 76 76 78 84 94 97 104 115 128 141 153 165 178 194 209 225 242 260 278 289 288 280 275 283 275 268 282 304 314 330 350 360 340 315 289 263 238 214 198 196 205 198 201 203 202 197 192 171 151 130 112 99 93 87 80 75 70 62 56 54 53 51 49 45 42 40 38 32 28 24 20 16 11 8 5 2 1 0 0 0 0 0 0 0 0 0 0 0 0 0 0 0 0 0 0 0 0 0 0 0 0 0
0 0 0 0 0 0 0 0 0 0 2 6 11 17 25 36 47 56 59 62 66 73 77 75 74 74 74 75 75 77 82 91 95 102 113 125 138 149 160 172 187 202 217 232 249 265 276 274 267 263 269 264 258 271 290 301 316 335 347 328 306 282 258 234 212 197 196 206 201 204 207 206 201 192 171 151 132 112 99 93 86 79 73 67 62 56 53 52 49 47 43 40 38 34 28 24 20 17 13 9 6 3 1 0 0 0 0 0 0 0 0 0 0 0 0 0 0 0 0 0 0 0 0 0 0 0 0 0 0
0 0 0 0 0 0 0 0 0 0 1 5 10 17 25 35 46 56 59 62 66 72 78 78 76 74 74 75 77 80 84 90 97 104 111 121 133 144 155 168 183 200 215 229 242 253 262 268 262 260 262 262 260 269 278 289 306 322 337 321 302 282 262 242 222 209 206 209 208 209 210 208 203 189 165 146 134 115 100 93 87 80 73 66 62 58 54 51 48 46 41 38 34 29 25 21 17 14 11 7 4 2 1 0 0 0 0 0 0 0 0 0 0 0 0 0 0 0 0 0 0 0 0 0 0 0 0 0 0
0 0 0 0 0 0 0 0 0 0 0 4 10 17 25 34 45 53 56 59 64 71 76 75 75 74 73 75 79 82 87 91 95 101 112 117 126 139 151 164 180 196 207 221 232 237 244 250 256 258 257 255 255 259 267 278 291 305 318 304 289 271 253 241 232 221 215 211 208 205 201 197 194 181 157 139 130 116 100 93 87 77 71 66 62 59 54 51 48 44 39 34 30 26 22 18 15 12 9 6 4 2 0 0 0 0 0 0 0 0 0 0 0 0 0 0 0 0 0 0 0 0 0 0 0 0 0 0 0
0 0 0 0 0 0 0 0 0 0 0 3 8 15 24 33 43 51 55 58 63 70 74 74 75 75 74 76 80 82 87 92 95 101 112 116 123 134 146 159 174 187 197 209 220 221 227 233 237 240 240 237 236 242 254 264 271 278 285 273 257 243 231 223 219 214 211 209 202 196 190 185 183 170 149 134 127 112 98 90 85 75 69 65 60 57 54 50 47 41 35 30 26 23 20 16 14 11 8 5 3 1 0 0 0 0 0 0 0 0 0 0 0 0 0 0 0 0 0 0 0 0 0 0 0 0 0 0 0
0 0 0 0 0 0 0 0 0 0 0 1 6 13 22 31 41 49 53 57 61 68 74 75 75 74 74 77 81 83 88 93 96 102 111 119 126 134 143 154 168 180 189 198 207 209 213 220 223 224 222 221 220 227 241 250 253 253 254 243 229 217 205 195 187 181 181 188 195 186 178 172 170 160 144 132 125 107 94 88 82 73 67 63 59 56 53 48 42 36 30 26 23 20 18 15 13 10 7 5 3 1 0 0 0 0 0 0 0 0 0 0 0 0 0 0 0 0 0 0 0 0 0 0 0 0 0 0 0
0 0 0 0 0 0 0 0 0 0 0 0 4 11 19 29 37 45 51 54 59 65 70 71 72 72 73 76 81 83 89 93 94 99 107 115 122 131 141 150 162 172 181 187 194 198 201 206 205 205 206 206 207 214 220 226 225 230 226 215 204 193 182 170 159 152 153 162 173 170 163 156 155 143 133 124 115 100 90 84 79 71 65 61 57 52 49 42 36 30 26 22 20 18 16 14 12 9 7 5 3 1 0 0 0 0 0 0 0 0 0 0 0 0 0 0 0 0 0 0 0 0 0 0 0 0 0 0 0
0 0 0 0 0 0 0 0 0 0 0 0 3 9 17 26 34 42 48 52 56 62 66 68 69 70 71 74 79 82 87 91 92 97 103 111 117 126 136 146 155 165 173 178 183 187 190 191 189 189 189 190 191 195 200 205 203 208 202 192 182 172 162 149 137 130 131 140 150 149 145 139 138 128 118 111 105 93 85 80 74 66 60 54 49 45 43 37 31 26 22 19 17 16 15 13 11 9 7 5 3 2 1 0 0 0 0 0 0 0 0 0 0 0 0 0 0 0 0 0 0 0 0 0 0 0 0 0 0
0 0 0 0 0 0 0 0 0 0 0 0 1 6 14 23 31 38 44 48 53 56 60 61 61 62 64 67 70 73 78 82 84 89 95 103 109 117 127 136 146 157 167 172 175 177 179 179 178 177 178 180 179 181 187 194 191 190 184 174 163 154 142 129 118 110 109 113 120 119 114 110 109 101 94 89 84 75 69 66 62 56 51 47 42 39 36 32 27 23 19 17 15 14 14 12 11 9 7 5 3 2 1 0 0 0 0 0 0 0 0 0 0 0 0 0 0 0 0 0 0 0 0 0 0 0 0 0 0
0 0 0 0 0 0 0 0 0 0 0 0 0 4 11 19 27 34 39 42 45 48 52 54 55 56 57 60 62 65 69 73 76 81 87 95 103 111 118 126 137 150 158 164 168 167 168 169 168 167 170 169 167 170 178 183 179 173 169 158 147 135 121 109 98 91 88 88 91 92 87 84 84 79 73 70 65 59 56 54 53 48 44 40 37 33 30 28 24 20 16 14 13 13 12 12 10 9 7 5 4 2 1 0 0 0 0 0 0 0 0 0 0 0 0 0 0 0 0 0 0 0 0 0 0 0 0 0 0
0 0 0 0 0 0 0 0 0 0 0 0 0 2 8 15 22 27 31 34 37 39 42 45 47 48 50 52 55 58 61 65 69 73 79 86 94 102 110 118 129 138 144 152 162 160 160 161 161 161 164 161 158 162 164 162 163 160 156 144 131 117 103 89 76 68 64 64 65 67 64 62 62 60 56 54 50 47 44 44 44 41 39 35 32 28 25 23 20 16 14 12 11 11 11 11 10 9 7 6 4 3 1 0 0 0 0 0 0 0 0 0 0 0 0 0 0 0 0 0 0 0 0 0 0 0 0 0 0
0 0 0 0 0 0 0 0 0 0 0 0 0 0 5 11 17 21 24 27 29 32 35 38 41 43 44 47 49 51 54 58 61 65 70 76 83 91 99 106 116 126 134 144 154 153 153 155 156 155 158 156 153 155 153 148 145 142 135 124 114 100 84 71 59 51 46 45 45 45 44 43 42 42 42 40 38 36 36 36 36 35 33 31 27 23 20 19 16 13 11 10 10 9 9 10 9 9 8 6 5 3 1 0 0 0 0 0 0 0 0 0 0 0 0 0 0 0 0 0 0 0 0 0 0 0 0 0 0
0 0 0 0 0 0 0 0 0 0 0 0 0 0 2 7 12 15 18 20 23 26 28 31 35 37 39 41 43 45 48 51 53 57 61 67 73 81 90 97 105 115 126 137 144 145 146 146 146 147 152 151 148 148 144 136 130 123 112 101 90 81 66 54 44 36 32 29 27 27 27 26 26 27 27 28 28 28 29 30 30 30 28 25 22 18 16 15 13 11 9 8 8 8 8 8 8 8 8 6 5 3 2 1 0 0 0 0 0 0 0 0 0 0 0 0 0 0 0 0 0 0 0 0 0 0 0 0 0
0 0 0 0 0 0 0 0 0 0 0 0 0 0 0 4 8 11 13 15 18 20 22 25 28 31 32 35 37 40 43 45 46 49 54 59 64 73 79 84 93 105 114 124 132 136 138 138 137 138 142 144 142 140 135 125 116 105 93 82 71 62 50 39 31 24 20 16 14 14 14 14 14 15 16 17 18 19 21 22 22 22 21 19 17 14 13 12 10 8 7 6 6 6 7 7 7 7 7 6 5 3 2 1 0 0 0 0 0 0 0 0 0 0 0 0 0 0 0 0 0 0 0 0 0 0 0 0 0
0 0 0 0 0 0 0 0 0 0 0 0 0 0 0 1 5 7 9 11 13 16 18 19 22 25 26 28 31 33 36 39 41 44 48 53 58 66 71 76 84 95 103 113 120 123 125 127 127 129 134 137 134 132 125 113 102 89 78 68 57 47 37 27 20 14 10 7 6 5 5 5 6 7 8 9 10 12 13 14 15 15 15 14 13 11 10 9 7 6 5 5 5 5 5 6 6 6 6 6 4 3 2 1 0 0 0 0 0 0 0 0 0 0 0 0 0 0 0 0 0 0 0 0 0 0 0 0 0
0 0 0 0 0 0 0 0 0 0 0 0 0 0 0 0 2 5 6 8 10 12 14 15 18 20 21 23 25 27 29 33 37 41 45 50 55 60 65 70 77 86 94 103 108 110 111 115 115 116 117 118 118 114 108 100 90 79 68 58 47 37 26 17 11 6 4 2 1 1 1 1 1 2 3 4 5 7 8 9 10 11 11 10 9 8 7 6 5 4 4 3 4 4 4 5 5 5 5 5 4 3 1 0 0 0 0 0 0 0 0 0 0 0 0 0 0 0 0 0 0 0 0 0 0 0 0 0 0
0 0 0 0 0 0 0 0 0 0 0 0 0 0 0 0 1 2 4 5 7 9 10 12 13 15 16 19 20 21 24 27 31 35 39 43 47 52 58 64 71 78 85 93 96 98 98 101 103 103 100 98 96 95 93 85 78 70 60 50 38 26 17 10 5 2 0 0 0 0 0 0 0 0 0 1 2 3 4 6 7 7 8 7 6 5 5 4 4 3 3 2 3 3 3 3 4 4 4 3 3 2 1 0 0 0 0 0 0 0 0 0 0 0 0 0 0 0 0 0 0 0 0 0 0 0 0 0 0
0 0 0 0 0 0 0 0 0 0 0 0 0 0 0 0 0 1 2 3 4 6 7 8 10 11 12 14 16 17 19 22 26 30 34 37 40 46 52 57 63 69 76 83 86 87 87 90 91 89 85 82 80 80 80 73 68 60 50 39 28 18 10 4 1 0 0 0 0 0 0 0 0 0 0 0 0 1 2 3 4 5 5 5 4 3 3 3 2 2 2 2 2 2 2 2 3 3 3 2 2 1 1 0 0 0 0 0 0 0 0 0 0 0 0 0 0 0 0 0 0 0 0 0 0 0 0 0 0
0 0 0 0 0 0 0 0 0 0 0 0 0 0 0 0 0 0 1 2 3 4 5 6 7 8 9 11 12 14 16 18 21 25 29 32 36 40 45 51 56 61 67 73 76 77 77 80 79 76 73 71 69 69 68 64 57 49 39 30 20 12 5 1 0 0 0 0 0 0 0 0 0 0 0 0 0 0 1 1 2 3 3 3 3 2 2 1 1 1 1 1 1 1 1 1 2 2 2 1 1 1 0 0 0 0 0 0 0 0 0 0 0 0 0 0 0 0 0 0 0 0 0 0 0 0 0 0 0
0 0 0 0 0 0 0 0 0 0 0 0 0 0 0 0 0 0 0 0 1 2 3 4 4 5 6 8 9 11 13 15 18 21 25 28 31 35 39 44 49 54 59 64 67 67 67 69 68 64 63 61 59 58 57 55 48 40 30 23 14 8 3 0 0 0 0 0 0 0 0 0 0 0 0 0 0 0 0 0 1 1 2 2 1 1 1 0 0 0 0 0 0 0 0 1 1 1 1 0 0 0 0 0 0 0 0 0 0 0 0 0 0 0 0 0 0 0 0 0 0 0 0 0 0 0 0 0 0
0 0 0 0 0 0 0 0 0 0 0 0 0 0 0 0 0 0 0 0 0 0 1 2 3 3 4 6 7 8 10 13 15 18 21 24 27 31 34 38 42 46 50 55 57 58 57 59 57 54 53 50 48 48 48 47 40 32 24 17 10 5 1 0 0 0 0 0 0 0 0 0 0 0 0 0 0 0 0 0 0 0 1 1 1 0 0 0 0 0 0 0 0 0 0 0 0 0 0 0 0 0 0 0 0 0 0 0 0 0 0 0 0 0 0 0 0 0 0 0 0 0 0 0 0 0 0 0 0
0 0 0 0 0 0 0 0 0 0 0 0 0 0 0 0 0 0 0 0 0 0 0 0 1 2 3 4 5 6 8 10 12 15 18 21 24 27 30 33 37 40 43 46 48 48 48 49 47 45 44 42 40 40 40 38 33 25 19 13 7 3 0 0 0 0 0 0 0 0 0 0 0 0 0 0 0 0 0 0 0 0 0 0 0 0 0 0 0 0 0 0 0 0 0 0 0 0 0 0 0 0 0 0 0 0 0 0 0 0 0 0 0 0 0 0 0 0 0 0 0 0 0 0 0 0 0 0 0
0 0 0 0 0 0 0 0 0 0 0 0 0 0 0 0 0 0 0 0 0 0 0 0 0 1 1 2 3 5 6 9 10 13 16 19 22 24 27 29 32 34 36 37 39 39 39 39 37 35 34 33 33 32 31 29 25 20 14 10 5 2 0 0 0 0 0 0 0 0 0 0 0 0 0 0 0 0 0 0 0 0 0 0 0 0 0 0 0 0 0 0 0 0 0 0 0 0 0 0 0 0 0 0 0 0 0 0 0 0 0 0 0 0 0 0 0 0 0 0 0 0 0 0 0 0 0 0 0
0 0 0 0 0 0 0 0 0 0 0 0 0 0 0 0 0 0 0 0 0 0 0 0 0 0 0 1 2 3 5 7 9 11 14 17 20 22 23 24 26 28 28 29 30 30 29 29 27 25 24 24 24 23 22 21 18 14 10 7 3 1 0 0 0 0 0 0 0 0 0 0 0 0 0 0 0 0 0 0 0 0 0 0 0 0 0 0 0 0 0 0 0 0 0 0 0 0 0 0 0 0 0 0 0 0 0 0 0 0 0 0 0 0 0 0 0 0 0 0 0 0 0 0 0 0 0 0 0
0 0 0 0 0 0 0 0 0 0 0 0 0 0 0 0 0 0 0 0 0 0 0 0 0 0 0 0 1 2 3 5 7 9 12 14 17 18 19 20 21 22 22 22 22 22 20 19 18 17 16 16 16 15 14 13 12 9 6 4 2 0 0 0 0 0 0 0 0 0 0 0 0 0 0 0 0 0 0 0 0 0 0 0 0 0 0 0 0 0 0 0 0 0 0 0 0 0 0 0 0 0 0 0 0 0 0 0 0 0 0 0 0 0 0 0 0 0 0 0 0 0 0 0 0 0 0 0 0
0 0 0 0 0 0 0 0 0 0 0 0 0 0 0 0 0 0 0 0 0 0 0 0 0 0 0 0 0 1 2 4 6 8 10 12 13 14 15 15 15 16 15 15 15 13 12 11 10 9 8 8 8 8 8 7 6 5 3 2 1 0 0 0 0 0 0 0 0 0 0 0 0 0 0 0 0 0 0 0 0 0 0 0 0 0 0 0 0 0 0 0 0 0 0 0 0 0 0 0 0 0 0 0 0 0 0 0 0 0 0 0 0 0 0 0 0 0 0 0 0 0 0 0 0 0 0 0 0
0 0 0 0 0 0 0 0 0 0 0 0 0 0 0 0 0 0 0 0 0 0 0 0 0 0 0 0 0 0 1 2 4 6 8 9 10 11 11 11 11 10 9 9 8 6 5 4 3 3 2 2 2 3 2 2 2 1 1 0 0 0 0 0 0 0 0 0 0 0 0 0 0 0 0 0 0 0 0 0 0 0 0 0 0 0 0 0 0 0 0 0 0 0 0 0 0 0 0 0 0 0 0 0 0 0 0 0 0 0 0 0 0 0 0 0 0 0 0 0 0 0 0 0 0 0 0 0 0
0 0 0 0 0 0 0 0 0 0 0 0 0 0 0 0 0 0 0 0 0 0 0 0 0 0 0 0 0 0 0 1 3 4 6 7 8 8 8 8 7 6 5 4 2 1 0 0 0 0 0 0 0 0 0 0 0 0 0 0 0 0 0 0 0 0 0 0 0 0 0 0 0 0 0 0 0 0 0 0 0 0 0 0 0 0 0 0 0 0 0 0 0 0 0 0 0 0 0 0 0 0 0 0 0 0 0 0 0 0 0 0 0 0 0 0 0 0 0 0 0 0 0 0 0 0 0 0 0
0 0 0 0 0 0 0 0 0 0 0 0 0 0 0 0 0 0 0 0 0 0 0 0 0 0 0 0 0 0 0 1 2 3 5 6 6 6 6 5 4 3 1 0 0 0 0 0 0 0 0 0 0 0 0 0 0 0 0 0 0 0 0 0 0 0 0 0 0 0 0 0 0 0 0 0 0 0 0 0 0 0 0 0 0 0 0 0 0 0 0 0 0 0 0 0 0 0 0 0 0 0 0 0 0 0 0 0 0 0 0 0 0 0 0 0 0 0 0 0 0 0 0 0 0 0 0 0 0
0 0 0 0 0 0 0 0 0 0 0 0 0 0 0 0 0 0 0 0 0 0 0 0 0 0 0 0 0 0 0 0 1 2 3 4 4 4 3 3 2 1 0 0 0 0 0 0 0 0 0 0 0 0 0 0 0 0 0 0 0 0 0 0 0 0 0 0 0 0 0 0 0 0 0 0 0 0 0 0 0 0 0 0 0 0 0 0 0 0 0 0 0 0 0 0 0 0 0 0 0 0 0 0 0 0 0 0 0 0 0 0 0 0 0 0 0 0 0 0 0 0 0 0 0 0 0 0 0
0 0 0 0 0 0 0 0 0 0 0 0 0 0 0 0 0 0 0 0 0 0 0 0 0 0 0 0 0 0 0 0 0 1 2 3 3 2 2 1 0 0 0 0 0 0 0 0 0 0 0 0 0 0 0 0 0 0 0 0 0 0 0 0 0 0 0 0 0 0 0 0 0 0 0 0 0 0 0 0 0 0 0 0 0 0 0 0 0 0 0 0 0 0 0 0 0 0 0 0 0 0 0 0 0 0 0 0 0 0 0 0 0 0 0 0 0 0 0 0 0 0 0 0 0 0 0 0 0
0 0 0 0 0 0 0 0 0 0 0 0 0 0 0 0 0 0 0 0 0 0 0 0 0 0 0 0 0 0 0 0 0 0 1 1 1 1 0 0 0 0 0 0 0 0 0 0 0 0 0 0 0 0 0 0 0 0 0 0 0 0 0 0 0 0 1 1 1 0 0 0 0 0 0 0 0 0 0 0 0 0 0 0 0 0 0 0 0 0 0 0 0 0 0 0 0 0 0 0 0 0 0 0 0 0 0 0 0 0 0 0 0 0 0 0 0 0 0 0 0 0 0 0 0 0 0 0 0
0 0 0 0 0 0 0 0 0 0 0 0 0 0 0 0 0 0 0 0 0 0 0 0 0 0 0 0 0 0 0 0 0 0 0 0 0 0 0 0 0 0 0 0 0 0 0 0 0 0 0 0 0 0 0 0 0 0 0 0 0 0 0 0 0 0 1 1 1 0 0 0 0 0 0 0 0 0 0 0 0 0 0 0 0 0 0 0 0 0 0 0 0 0 0 0 0 0 0 0 0 0 0 0 0 0 0 0 0 0 0 0 0 0 0 0 0 0 0 0 0 0 0 0 0 0 0 0 0
0 0 0 0 0 0 0 0 0 0 0 0 0 0 0 0 0 0 0 0 0 0 0 0 0 0 0 0 0 0 0 0 0 0 0 0 0 0 0 0 0 0 0 0 0 0 0 0 0 0 0 0 0 0 0 0 0 0 0 0 0 0 0 0 0 0 1 1 1 0 0 0 0 0 0 0 0 0 0 0 0 0 0 0 0 0 0 0 0 0 0 0 0 0 0 0 0 0 0 0 0 0 0 0 0 0 0 0 0 0 0 0 0 0 0 0 0 0 0 0 0 0 0 0 0 0 0 0 0
0 0 0 0 0 0 0 0 0 0 0 0 0 0 0 0 0 0 0 0 0 0 0 0 0 0 0 0 0 0 0 0 0 0 0 0 0 0 0 0 0 0 0 0 0 0 0 0 0 0 0 0 0 0 0 0 0 0 0 0 0 0 0 0 0 0 0 0 0 0 0 0 0 0 0 0 0 0 0 0 0 0 0 0 0 0 0 0 0 0 0 0 0 0 0 0 0 0 0 0 0 0 0 0 0 0 0 0 0 0 0 0 0 0 0 0 0 0 0 0 0 0 0 0 0 0 0 0 0
0 0 0 0 0 0 0 0 0 0 0 0 0 0 0 0 0 0 0 0 0 0 0 0 0 0 0 0 0 0 0 0 0 0 0 0 0 0 0 0 0 0 0 0 0 0 0 0 0 0 0 0 0 0 0 0 0 0 0 0 0 0 0 0 0 0 0 0 0 0 0 0 0 0 0 0 0 0 0 0 0 0 0 0 0 0 0 0 0 0 0 0 0 0 0 0 0 0 0 0 0 0 0 0 0 0 0 0 0 0 0 0 0 0 0 0 0 0 0 0 0 0 0 0 0 0 0 0 0
0 0 0 0 0 0 0 0 0 0 0 0 0 0 0 0 0 0 0 0 0 0 0 0 0 0 0 0 0 0 0 0 0 0 0 0 0 0 0 0 0 0 0 0 0 0 0 0 0 0 0 0 0 0 0 0 0 0 0 0 0 0 0 0 0 0 0 0 0 0 0 0 0 0 0 0 0 0 0 0 0 0 0 0 0 0 0 0 0 0 0 0 0 0 0 0 0 0 0 0 0 0 0 0 0 0 0 0 0 0 0 0 0 0 0 0 0 0 0 0 0 0 0 0 0 0 0 0 0
0 0 0 0 0 0 0 0 0 0 0 0 0 0 0 0 0 0 0 0 0 0 0 0 0 0 0 0 0 0 0 0 0 0 0 0 0 0 0 0 0 0 0 0 0 0 0 0 0 0 0 0 0 0 0 0 0 0 0 0 0 0 0 0 0 0 0 0 0 0 0 0 0 0 0 0 0 0 0 0 0 0 0 0 0 0 0 0 0 0 0 0 0 0 0 0 0 0 0 0 0 0 0 0 0 0 0 0 0 0 0 0 0 0 0 0 0 0 0 0 0 0 0 0 0 0 0 0 0
0 0 0 0 0 0 0 0 0 0 0 0 0 0 0 0 0 0 0 0 0 0 0 0 0 0 0 0 0 0 0 0 0 0 0 0 0 0 0 0 0 0 0 0 0 0 0 0 0 0 0 0 0 0 0 0 0 0 0 0 0 0 0 0 0 0 0 0 0 0 0 0 0 0 0 0 0 0 0 0 0 0 0 0 0 0 0 0 0 0 0 0 0 0 0 0 0 0 0 0 0 0 0 0 0 0 0 0 0 0 0 0 0 0 0 0 0 0 0 0 0 0 0 0 0 0 0 0 0
0 0 0 0 0 0 0 0 0 0 0 0 0 0 0 0 0 0 0 0 0 0 0 0 0 0 0 0 0 0 0 0 0 0 0 0 0 0 0 0 0 0 0 0 0 0 0 0 0 0 0 0 0 0 0 0 0 0 0 0 0 0 0 0 0 0 0 0 0 0 0 0 0 0 0 0 0 0 0 0 0 0 0 0 0 0 0 0 0 0 0 0 0 0 0 0 0 0 0 0 0 0 0 0 0 0 0 0 0 0 0 0 0 0 0 0 0 0 0 0 0 0 0 0 0 0 0 0 0
0 0 0 0 0 0 0 0 0 0 0 0 0 0 0 0 0 0 0 0 0 0 0 0 0 0 0 0 0 0 0 0 0 0 0 0 0 0 0 0 0 0 0 0 0 0 0 0 0 0 0 0 0 0 0 0 0 0 0 0 0 0 0 0 0 0 0 0 0 0 0 0 0 0 0 0 0 0 0 0 0 0 0 0 0 0 0 0 0 0 0 0 0 0 0 0 0 0 0 0 0 0 0 0 0 0 0 0 0 0 0 0 0 0 0 0 0 0 0 0 0 0 0 0 0 0 0 0 0
0 0 0 0 0 0 0 0 0 0 0 0 0 0 0 0 0 0 0 0 0 0 0 0 0 0 0 0 0 0 0 0 0 0 0 0 0 0 0 0 0 0 0 0 0 0 0 0 0 0 0 0 0 0 0 0 0 0 0 0 0 0 0 0 0 0 0 0 0 0 0 0 0 0 0 0 0 0 0 0 0 0 0 0 0 0 0 0 0 0 0 0 0 0 0 0 0 0 0 0 0 0 0 0 0 0 0 0 0 0 0 0 0 0 0 0 0 0 0 0 0 0 0 0 0 0 0 0 0
0 0 0 0 0 0 0 0 0 0 0 0 0 0 0 0 0 0 0 0 0 0 0 0 0 0 0 0 0 0 0 0 0 0 0 0 0 0 0 0 0 0 0 0 0 0 0 0 0 0 0 0 0 0 0 0 0 0 0 0 0 0 0 0 0 0 0 0 0 0 0 0 0 0 0 0 0 0 0 0 0 0 0 0 0 0 0 0 0 0 0 0 0 0 0 0 0 0 0 0 0 0 0 0 0 0 0 0 0 0 0 0 0 0 0 0 0 0 0 0 0 0 0 0 0 0 0 0 0
0 0 0 0 0 0 0 0 0 0 0 0 0 0 0 0 0 0 0 0 0 0 0 0 0 0 0 0 0 0 0 0 0 0 0 0 0 0 0 0 0 0 0 0 0 0 0 0 0 0 0 0 0 0 0 0 0 0 0 0 0 0 0 0 0 0 0 0 0 0 0 0 0 0 0 0 0 0 0 0 0 0 0 0 0 0 0 0 0 0 0 0 0 0 0 0 0 0 0 0 0 0 0 0 0 0 0 0 0 0 0 0 0 0 0 0 0 0 0 0 0 0 0 0 0 0 0 0 0
0 0 0 0 0 0 0 0 0 0 0 0 0 0 0 0 0 0 0 0 0 0 0 0 0 0 0 0 0 0 0 0 0 0 0 0 0 0 0 0 0 0 0 0 0 0 0 0 0 0 0 0 0 0 0 0 0 0 0 0 0 0 0 0 0 0 0 0 0 0 0 0 0 0 0 0 0 0 0 0 0 0 0 0 0 0 0 0 0 0 0 0 0 0 0 0 0 0 0 0 0 0 0 0 0 0 0 0 0 0 0 0 0 0 0 0 0 0 0 0 0 0 0 0 0 0 0 0 0
