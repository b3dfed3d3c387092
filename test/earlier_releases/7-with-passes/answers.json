{
 "verdicts": {
  "0664939ebb2193566308809d5de59a20": "same",
  "0664939ebb19c37c0f5a5acbd8b35fd0": "same",
  "0664939ebb2963aa5c320bf9ab266421": "different",
  "0664939ebb351eeae4fd90b730334ead": "unreviewed",
  "0664939ebb44bbd2ff9aee3ca837f6f1": "unreviewed",
  "0664939ebb507271699037dc6ad6c7f3": "lapsed"
 },
 "statuses": [
  "closed",
  "ready",
  "kept",
  "open",
  "in_review",
  "in_review",
  "canceled",
  "in_review",
  "in_review",
  "ready",
  "ready",
  "ready",
  "open"
 ],
 "namesakes": [
  {
   "typed": {
    "name": "nguyen thi lan"
   },
   "found": [
    "Nguyễn Thị Lan"
   ]
  },
  {
   "typed": {
    "name": "Nguyễn Lan"
   },
   "found": [
    "Nguyễn Thị Lan"
   ]
  },
  {
   "typed": {
    "name": "Lan Nguyen"
   },
   "found": [
    "Nguyễn Thị Lan"
   ]
  },
  {
   "typed": {
    "name": "Nguyễn Thị Ngọc Lan"
   },
   "found": [
    "Nguyễn Thị Lan"
   ]
  },
  {
   "typed": {
    "name": "Bà Nguyễn Thị Lan"
   },
   "found": [
    "Nguyễn Thị Lan"
   ]
  },
  {
   "typed": {
    "name": "Dì Nguyễn Lan"
   },
   "found": [
    "Nguyễn Thị Lan"
   ]
  },
  {
   "typed": {
    "name": "TRẦN VĂN HÙNG."
   },
   "found": [
    "Trần Văn Hùng (chồng cũ)",
    "Tran Van Hung"
   ]
  },
  {
   "typed": {
    "name": "Trần Văn Hưng"
   },
   "found": [
    "Trần Văn Hùng (chồng cũ)",
    "Tran Van Hung"
   ]
  },
  {
   "typed": {
    "name": "Trần Văn Hùng"
   },
   "found": [
    "Trần Văn Hùng (chồng cũ)",
    "Tran Van Hung"
   ]
  },
  {
   "typed": {
    "name": "Anh Trần Văn Hùng"
   },
   "found": [
    "Trần Văn Hùng (chồng cũ)",
    "Tran Van Hung"
   ]
  },
  {
   "typed": {
    "name": "Đỗ Văn Nam"
   },
   "found": [
    "Nam Do",
    "Ông Đỗ Văn Nam"
   ]
  },
  {
   "typed": {
    "name": "Ðỗ Văn Nam"
   },
   "found": [
    "Nam Do",
    "Ông Đỗ Văn Nam"
   ]
  },
  {
   "typed": {
    "name": "Chị Đỗ Văn Nam"
   },
   "found": [
    "Nam Do",
    "Ông Đỗ Văn Nam"
   ]
  },
  {
   "typed": {
    "name": "Ông Ông Đỗ Nam"
   },
   "found": [
    "Ông Đỗ Văn Nam"
   ]
  },
  {
   "typed": {
    "name": "Lê Mĩ Hoà"
   },
   "found": [
    "Lê Mỹ Hòa"
   ]
  },
  {
   "typed": {
    "name": "Cô Hoàng Yến"
   },
   "found": [
    "Hoàng Thị Yến",
    "Cô Hoàng Thị Yến"
   ]
  },
  {
   "typed": {
    "name": "Trần Văn Hùng ̣"
   },
   "found": [
    "Trần Văn Hùng (chồng cũ)",
    "Tran Van Hung"
   ]
  },
  {
   "typed": {
    "name": "Ɖỗ Văn Nam"
   },
   "found": [
    "Nam Do",
    "Ông Đỗ Văn Nam"
   ]
  },
  {
   "typed": {
    "name": "Nguyễn Thị L'an"
   },
   "found": [
    "Nguyễn Thị Lan"
   ]
  },
  {
   "typed": {
    "name": "Nguyễn T. Lan"
   },
   "found": [
    "Nguyễn Thị Lan"
   ]
  },
  {
   "typed": {
    "name": "Chú Đỗ V. Nam (Tèo)"
   },
   "found": [
    "Nam Do",
    "Ông Đỗ Văn Nam"
   ]
  },
  {
   "typed": {
    "name": "Trần Hùng (chồng cũ)"
   },
   "found": [
    "Trần Văn Hùng (chồng cũ)",
    "Tran Van Hung"
   ]
  },
  {
   "typed": {
    "name": "Trần Văn Hùng",
    "birth_year": 1969,
    "district": "Gò Vấp"
   },
   "found": [
    "Tran Van Hung"
   ]
  },
  {
   "typed": {
    "name": "Trần Văn Hùng",
    "birth_year": 1990,
    "district": "Huyện Ba Vì, Hà Nội"
   },
   "found": [
    "Tran Van Hung"
   ]
  },
  {
   "typed": {
    "name": "Trần Văn Hùng",
    "birth_year": 1990,
    "district": "Ba Vi - Ha Noi"
   },
   "found": [
    "Tran Van Hung"
   ]
  },
  {
   "typed": {
    "name": "Trần Văn Hùng",
    "birth_year": 1990,
    "district": "Xã Tản Lĩnh, Ba Vì, Hà Nội"
   },
   "found": [
    "Tran Van Hung"
   ]
  },
  {
   "typed": {
    "name": "Trần Văn Hùng",
    "birth_year": 1990,
    "district": ""
   },
   "found": [
    "Trần Văn Hùng (chồng cũ)",
    "Tran Van Hung"
   ]
  },
  {
   "typed": {
    "name": "Trần Văn Hùng",
    "birth_year": 1990,
    "district": "Không rõ"
   },
   "found": [
    "Trần Văn Hùng (chồng cũ)",
    "Tran Van Hung"
   ]
  }
 ]
}
