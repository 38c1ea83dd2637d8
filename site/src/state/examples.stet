// The budgets that the page offers. A first visit opens with the first of them.

pub const maya_and_theo = """
  # What we earn
  Maya's pay -> Maya's tax: 1,050 a month, fixed
  Maya's pay -> Joint account: 4,150 a month
  Theo's pay -> Joint account: 3,100 a month
  Theo's pay -> Theo's tax: 700 a month, fixed
  Pottery sales -> Fun money: 4,800 a year

  # Where we put it
  Joint account -> Home: 2,640 a month, fixed
  Joint account -> Everyday: 2,250 a month
  Joint account -> Savings: 1,300 a month
  Joint account -> Fun money: 500 a month

  # What it pays for
  Home -> Rent: 2,300 a month, fixed
  Home -> Utilities: 340 a month, fixed
  Everyday -> Groceries: 900 a month
  Everyday -> Daycare: 950 a month, fixed
  Everyday -> Car: 400 a month
  Savings -> House deposit: 900 a month
  Savings -> Rainy day: 400 a month
  Fun money -> Eating out: 450 a month
  Fun money -> Portugal: 7,800 a year

  """
