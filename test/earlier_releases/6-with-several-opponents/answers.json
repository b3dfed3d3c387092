{
 "verdicts": {
  "066492d7b7ba6b87008be47a74d461ea": "same",
  "066492d7b7a6e382bd9fd10d59788587": "same",
  "066492d7b7ca0bea81919f0338084d5e": "different",
  "066492d7b7e94bb5bc5bc04f813a1b4c": "unreviewed",
  "066492d7b804a3f589e07f3bb4ac07cc": "unreviewed",
  "066492d7b823e2b525c7d5b042215d45": "lapsed"
 },
 "statuses": [
  "closed",
  "ready",
  "kept",
  "open",
  "in_review",
  "in_review",
  "canceled",
  "in_review",
  "in_review",
  "ready",
  "ready",
  "ready"
 ],
 "namesakes": [
  {
   "typed": {
    "name": "nguyen thi lan"
   },
   "found": [
    "Nguyễn Thị Lan"
   ]
  },
  {
   "typed": {
    "name": "Nguyễn Lan"
   },
   "found": [
    "Nguyễn Thị Lan"
   ]
  },
  {
   "typed": {
    "name": "Lan Nguyen"
   },
   "found": [
    "Nguyễn Thị Lan"
   ]
  },
  {
   "typed": {
    "name": "Nguyễn Thị Ngọc Lan"
   },
   "found": [
    "Nguyễn Thị Lan"
   ]
  },
  {
   "typed": {
    "name": "Bà Nguyễn Thị Lan"
   },
   "found": [
    "Nguyễn Thị Lan"
   ]
  },
  {
   "typed": {
    "name": "Dì Nguyễn Lan"
   },
   "found": [
    "Nguyễn Thị Lan"
   ]
  },
  {
   "typed": {
    "name": "TRẦN VĂN HÙNG."
   },
   "found": [
    "Trần Văn Hùng (chồng cũ)",
    "Tran Van Hung"
   ]
  },
  {
   "typed": {
    "name": "Trần Văn Hưng"
   },
   "found": [
    "Trần Văn Hùng (chồng cũ)",
    "Tran Van Hung"
   ]
  },
  {
   "typed": {
    "name": "Trần Văn Hùng"
   },
   "found": [
    "Trần Văn Hùng (chồng cũ)",
    "Tran Van Hung"
   ]
  },
  {
   "typed": {
    "name": "Anh Trần Văn Hùng"
   },
   "found": [
    "Trần Văn Hùng (chồng cũ)",
    "Tran Van Hung"
   ]
  },
  {
   "typed": {
    "name": "Đỗ Văn Nam"
   },
   "found": [
    "Nam Do",
    "Ông Đỗ Văn Nam"
   ]
  },
  {
   "typed": {
    "name": "Ðỗ Văn Nam"
   },
   "found": [
    "Nam Do",
    "Ông Đỗ Văn Nam"
   ]
  },
  {
   "typed": {
    "name": "Chị Đỗ Văn Nam"
   },
   "found": [
    "Nam Do",
    "Ông Đỗ Văn Nam"
   ]
  },
  {
   "typed": {
    "name": "Ông Ông Đỗ Nam"
   },
   "found": [
    "Ông Đỗ Văn Nam"
   ]
  },
  {
   "typed": {
    "name": "Lê Mĩ Hoà"
   },
   "found": [
    "Lê Mỹ Hòa"
   ]
  },
  {
   "typed": {
    "name": "Cô Hoàng Yến"
   },
   "found": [
    "Hoàng Thị Yến",
    "Cô Hoàng Thị Yến"
   ]
  },
  {
   "typed": {
    "name": "Trần Văn Hùng ̣"
   },
   "found": [
    "Trần Văn Hùng (chồng cũ)",
    "Tran Van Hung"
   ]
  },
  {
   "typed": {
    "name": "Ɖỗ Văn Nam"
   },
   "found": [
    "Nam Do",
    "Ông Đỗ Văn Nam"
   ]
  },
  {
   "typed": {
    "name": "Nguyễn Thị L'an"
   },
   "found": [
    "Nguyễn Thị Lan"
   ]
  },
  {
   "typed": {
    "name": "Nguyễn T. Lan"
   },
   "found": [
    "Nguyễn Thị Lan"
   ]
  },
  {
   "typed": {
    "name": "Chú Đỗ V. Nam (Tèo)"
   },
   "found": [
    "Nam Do",
    "Ông Đỗ Văn Nam"
   ]
  },
  {
   "typed": {
    "name": "Trần Hùng (chồng cũ)"
   },
   "found": [
    "Trần Văn Hùng (chồng cũ)",
    "Tran Van Hung"
   ]
  },
  {
   "typed": {
    "name": "Trần Văn Hùng",
    "birth_year": 1969,
    "district": "Gò Vấp"
   },
   "found": [
    "Tran Van Hung"
   ]
  },
  {
   "typed": {
    "name": "Trần Văn Hùng",
    "birth_year": 1990,
    "district": "Huyện Ba Vì, Hà Nội"
   },
   "found": [
    "Tran Van Hung"
   ]
  },
  {
   "typed": {
    "name": "Trần Văn Hùng",
    "birth_year": 1990,
    "district": "Ba Vi - Ha Noi"
   },
   "found": [
    "Tran Van Hung"
   ]
  },
  {
   "typed": {
    "name": "Trần Văn Hùng",
    "birth_year": 1990,
    "district": "Xã Tản Lĩnh, Ba Vì, Hà Nội"
   },
   "found": [
    "Tran Van Hung"
   ]
  },
  {
   "typed": {
    "name": "Trần Văn Hùng",
    "birth_year": 1990,
    "district": ""
   },
   "found": [
    "Trần Văn Hùng (chồng cũ)",
    "Tran Van Hung"
   ]
  },
  {
   "typed": {
    "name": "Trần Văn Hùng",
    "birth_year": 1990,
    "district": "Không rõ"
   },
   "found": [
    "Trần Văn Hùng (chồng cũ)",
    "Tran Van Hung"
   ]
  }
 ]
}
