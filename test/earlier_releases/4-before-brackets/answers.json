{
 "verdicts": {
  "066491154c4763920ad1c25e81747068": "same",
  "066491154c3bab3c0f9a135ec9e43c00": "same",
  "066491154c531b3cb332a379e21805ab": "different",
  "066491154c6e735350362b2c70141157": "unreviewed",
  "066491154c89cb06d3ef4db2ed9b031e": "unreviewed"
 },
 "statuses": [
  "closed",
  "ready",
  "kept",
  "open",
  "in_review",
  "in_review",
  "canceled",
  "in_review",
  "in_review",
  "ready"
 ],
 "namesakes": [
  {
   "typed": {
    "name": "nguyen thi lan"
   },
   "found": [
    "Nguyễn Thị Lan"
   ]
  },
  {
   "typed": {
    "name": "Nguyễn Lan"
   },
   "found": [
    "Nguyễn Thị Lan"
   ]
  },
  {
   "typed": {
    "name": "Lan Nguyen"
   },
   "found": [
    "Nguyễn Thị Lan"
   ]
  },
  {
   "typed": {
    "name": "Nguyễn Thị Ngọc Lan"
   },
   "found": [
    "Nguyễn Thị Lan"
   ]
  },
  {
   "typed": {
    "name": "Bà Nguyễn Thị Lan"
   },
   "found": [
    "Nguyễn Thị Lan"
   ]
  },
  {
   "typed": {
    "name": "Dì Nguyễn Lan"
   },
   "found": [
    "Nguyễn Thị Lan"
   ]
  },
  {
   "typed": {
    "name": "TRẦN VĂN HÙNG."
   },
   "found": [
    "Tran Van Hung"
   ]
  },
  {
   "typed": {
    "name": "Trần Văn Hưng"
   },
   "found": [
    "Tran Van Hung"
   ]
  },
  {
   "typed": {
    "name": "Trần Văn Hùng"
   },
   "found": [
    "Tran Van Hung"
   ]
  },
  {
   "typed": {
    "name": "Anh Trần Văn Hùng"
   },
   "found": [
    "Tran Van Hung"
   ]
  },
  {
   "typed": {
    "name": "Đỗ Văn Nam"
   },
   "found": [
    "Nam Do",
    "Ông Đỗ Văn Nam"
   ]
  },
  {
   "typed": {
    "name": "Ðỗ Văn Nam"
   },
   "found": [
    "Nam Do",
    "Ông Đỗ Văn Nam"
   ]
  },
  {
   "typed": {
    "name": "Chị Đỗ Văn Nam"
   },
   "found": [
    "Nam Do",
    "Ông Đỗ Văn Nam"
   ]
  },
  {
   "typed": {
    "name": "Ông Ông Đỗ Nam"
   },
   "found": [
    "Ông Đỗ Văn Nam"
   ]
  },
  {
   "typed": {
    "name": "Lê Mĩ Hoà"
   },
   "found": [
    "Lê Mỹ Hòa"
   ]
  },
  {
   "typed": {
    "name": "Cô Hoàng Yến"
   },
   "found": [
    "Hoàng Thị Yến",
    "Cô Hoàng Thị Yến"
   ]
  },
  {
   "typed": {
    "name": "Trần Văn Hùng ̣"
   },
   "found": [
    "Tran Van Hung"
   ]
  },
  {
   "typed": {
    "name": "Ɖỗ Văn Nam"
   },
   "found": [
    "Nam Do",
    "Ông Đỗ Văn Nam"
   ]
  },
  {
   "typed": {
    "name": "Nguyễn Thị L'an"
   },
   "found": [
    "Nguyễn Thị Lan"
   ]
  },
  {
   "typed": {
    "name": "Nguyễn T. Lan"
   },
   "found": []
  },
  {
   "typed": {
    "name": "Chú Đỗ V. Nam (Tèo)"
   },
   "found": []
  },
  {
   "typed": {
    "name": "Trần Hùng (chồng cũ)"
   },
   "found": [
    "Trần Văn Hùng (chồng cũ)"
   ]
  },
  {
   "typed": {
    "name": "Trần Văn Hùng",
    "birth_year": 1969,
    "district": "Gò Vấp"
   },
   "found": [
    "Tran Van Hung"
   ]
  },
  {
   "typed": {
    "name": "Trần Văn Hùng",
    "birth_year": 1990,
    "district": "Huyện Ba Vì, Hà Nội"
   },
   "found": [
    "Tran Van Hung"
   ]
  },
  {
   "typed": {
    "name": "Trần Văn Hùng",
    "birth_year": 1990,
    "district": "Ba Vi - Ha Noi"
   },
   "found": [
    "Tran Van Hung"
   ]
  },
  {
   "typed": {
    "name": "Trần Văn Hùng",
    "birth_year": 1990,
    "district": "Xã Tản Lĩnh, Ba Vì, Hà Nội"
   },
   "found": [
    "Tran Van Hung"
   ]
  },
  {
   "typed": {
    "name": "Trần Văn Hùng",
    "birth_year": 1990,
    "district": ""
   },
   "found": [
    "Tran Van Hung"
   ]
  },
  {
   "typed": {
    "name": "Trần Văn Hùng",
    "birth_year": 1990,
    "district": "Không rõ"
   },
   "found": []
  }
 ]
}
