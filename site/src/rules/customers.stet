// The customers in the queue, easiest first. Their words are in ../words/scripts.stet.
import json { Json }
import ./facts { Facts }
import ./policy { Purchase }

pub type Customer = marion | priya | dot | ines | agnes | tamsin | jo | wen | beatrix
Customer is Json

pub fn Customer.facts(self) -> Facts {
  purchase = purchase_of(self)
  match self {
    :marion => Facts { purchase, asks_for: :refund, goal: :boil_today, patience: 9 }
    :priya => Facts { purchase, asks_for: :replacement, goal: :boil_today, patience: 8 }
    :dot => Facts { purchase, asks_for: :replacement, goal: :boil_today, patience: 8 }
    :ines => Facts { purchase, asks_for: :refund, goal: :one_visit, patience: 7 }
    :agnes => Facts { purchase, asks_for: :replacement, goal: :own_kettle, patience: 7 }
    :tamsin => Facts { purchase, asks_for: :refund, goal: :money, patience: 6 }
    :jo => Facts { purchase, asks_for: :credit, goal: :boil_today, patience: 6 }
    :wen => Facts { purchase, asks_for: :refund, goal: :other_model, patience: 5 }
    :beatrix => Facts { purchase, asks_for: :replacement, goal: :boil_today, patience: 4 }
  }
}

table purchase_of(customer: Customer) -> Purchase {
  :marion  => Purchase { price: 60, days_old: 47, payment: :card }
  :priya   => Purchase { price: 45, days_old: 200, payment: :cash, broken_part: :base }
  :dot     => Purchase { price: 80, days_old: 12, payment: :card, cause: :accident }
  :ines    => Purchase { price: 70, days_old: 25, payment: :gift }
  :agnes   => Purchase { price: 55, days_old: 84, payment: :gift }
  :tamsin  => Purchase { price: 90, days_old: 30, payment: :card }
  :jo      => Purchase { price: 40, days_old: 21, payment: :gift, is_on_record: false }
  :wen     => Purchase { price: 50, days_old: 9, payment: :cash, is_in_stock: false }
  :beatrix => Purchase { price: 120, days_old: 380, payment: :card }
}
