{
 "verdicts": {
  "06648f0ec68c93351a5a50dfa2176a3b": "same",
  "06648f0ec6752365b96f550856b50ba6": "same",
  "06648f0ec6a40383c88a9963fc0deae4": "different",
  "06648f0ec6cb13204b589302eb5b7fd5": "unreviewed"
 },
 "statuses": [
  "closed",
  "ready",
  "kept",
  "open",
  "in_review",
  "in_review",
  "canceled",
  "ready",
  "ready"
 ],
 "namesakes": [
  {
   "typed": {
    "name": "nguyen thi lan"
   },
   "found": [
    "Nguyễn Thị Lan"
   ]
  },
  {
   "typed": {
    "name": "Nguyễn Lan"
   },
   "found": [
    "Nguyễn Thị Lan"
   ]
  },
  {
   "typed": {
    "name": "Lan Nguyen"
   },
   "found": [
    "Nguyễn Thị Lan"
   ]
  },
  {
   "typed": {
    "name": "Nguyễn Thị Ngọc Lan"
   },
   "found": [
    "Nguyễn Thị Lan"
   ]
  },
  {
   "typed": {
    "name": "Bà Nguyễn Thị Lan"
   },
   "found": [
    "Nguyễn Thị Lan"
   ]
  },
  {
   "typed": {
    "name": "Dì Nguyễn Lan"
   },
   "found": []
  },
  {
   "typed": {
    "name": "TRẦN VĂN HÙNG."
   },
   "found": [
    "Tran Van Hung"
   ]
  },
  {
   "typed": {
    "name": "Trần Văn Hưng"
   },
   "found": [
    "Tran Van Hung"
   ]
  },
  {
   "typed": {
    "name": "Trần Văn Hùng"
   },
   "found": [
    "Tran Van Hung"
   ]
  },
  {
   "typed": {
    "name": "Anh Trần Văn Hùng"
   },
   "found": [
    "Tran Van Hung"
   ]
  },
  {
   "typed": {
    "name": "Đỗ Văn Nam"
   },
   "found": [
    "Nam Do",
    "Ông Đỗ Văn Nam"
   ]
  },
  {
   "typed": {
    "name": "Ðỗ Văn Nam"
   },
   "found": [
    "Nam Do",
    "Ông Đỗ Văn Nam"
   ]
  },
  {
   "typed": {
    "name": "Chị Đỗ Văn Nam"
   },
   "found": [
    "Nam Do",
    "Ông Đỗ Văn Nam"
   ]
  },
  {
   "typed": {
    "name": "Ông Ông Đỗ Nam"
   },
   "found": []
  },
  {
   "typed": {
    "name": "Lê Mĩ Hoà"
   },
   "found": [
    "Lê Mỹ Hòa"
   ]
  },
  {
   "typed": {
    "name": "Cô Hoàng Yến"
   },
   "found": [
    "Cô Hoàng Thị Yến"
   ]
  },
  {
   "typed": {
    "name": "Trần Văn Hùng",
    "birth_year": 1969,
    "district": "Gò Vấp"
   },
   "found": [
    "Tran Van Hung"
   ]
  },
  {
   "typed": {
    "name": "Trần Văn Hùng",
    "birth_year": 1990,
    "district": "Huyện Ba Vì, Hà Nội"
   },
   "found": [
    "Tran Van Hung"
   ]
  },
  {
   "typed": {
    "name": "Trần Văn Hùng",
    "birth_year": 1990,
    "district": "Ba Vi - Ha Noi"
   },
   "found": [
    "Tran Van Hung"
   ]
  },
  {
   "typed": {
    "name": "Trần Văn Hùng",
    "birth_year": 1990,
    "district": ""
   },
   "found": [
    "Tran Van Hung"
   ]
  }
 ]
}
