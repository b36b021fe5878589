{
  "deps/extra/data_table/data_table.Say.table_search: Search": "検索",
  "deps/extra/data_table/data_table.Say.table_filter: Filter by {column}": "{column}で絞り込む",
  "deps/extra/data_table/data_table.Say.table_filter_in_use: Filter by {column} ({count, number})": "{column}で絞り込む（{count, number}）",
  "deps/extra/data_table/data_table.Say.table_yes: Yes": "はい",
  "deps/extra/data_table/data_table.Say.table_no: No": "いいえ",
  "deps/extra/data_table/data_table.Say.table_number: {n, number}": "{n, number}",
  "deps/extra/data_table/data_table.Say.table_reset: Reset": "リセット",
  "deps/extra/data_table/data_table.Say.table_columns: Columns": "表示する列",
  "deps/extra/data_table/data_table.Say.table_resize: Resize {column}": "{column}の幅を変える",
  "deps/extra/data_table/data_table.Say.table_sort: Sort by": "並び順",
  "deps/extra/data_table/data_table.Say.table_unsorted: Default order": "標準",
  "deps/extra/data_table/data_table.Say.table_ascending: {column}, ascending": "{column}（昇順）",
  "deps/extra/data_table/data_table.Say.table_descending: {column}, descending": "{column}（降順）",
  "deps/extra/data_table/data_table.Say.table_sort_rank: {column}, sort {rank, number}": "{column}（並べ替えの{rank, number}番目）",
  "deps/extra/data_table/data_table.Say.table_blank: (blank)": "（空欄）",
  "deps/extra/data_table/data_table.Say.table_loading: Loading…": "読み込み中…",
  "deps/extra/data_table/data_table.Say.table_no_rows: Nothing here yet": "まだありません",
  "deps/extra/data_table/data_table.Say.table_no_matches: No results": "見つかりません",
  "deps/extra/data_table/data_table.Say.table_no_matches_hint: Try other words, or fewer filters.": "別の言葉で探すか、絞り込みを減らしてください。",
  "deps/extra/data_table/data_table.Say.table_clear_filters: Clear filters": "絞り込みを解除",
  "deps/extra/data_table/data_table.Say.table_select_row: Select {row}": "{row}を選択",
  "deps/extra/data_table/data_table.Say.table_select_page: Select all rows shown": "表示中の行をすべて選択",
  "deps/extra/data_table/data_table.Say.table_select_all: Select all {total, number}": "{total, number}件すべてを選択",
  "deps/extra/data_table/data_table.Say.table_selected: {count, number} of {total, number} selected": "{total, number}件中{count, number}件を選択中",
  "deps/extra/data_table/data_table.Say.table_clear_selection: Clear selection": "選択を解除",
  "deps/extra/data_table/data_table.Say.table_showing: {first, number}–{last, number} of {total, number}": "{total, number}件中 {first, number}〜{last, number}件",
  "deps/extra/data_table/data_table.Say.table_page_size: Rows per page": "表示件数",
  "deps/extra/data_table/pagination.Say.pagination_pages: Pages": "ページ",
  "deps/extra/data_table/pagination.Say.pagination_page: Page {page, number}": "{page, number}ページ",
  "deps/extra/data_table/pagination.Say.pagination_number: {page, number}": "{page, number}",
  "deps/extra/data_table/pagination.Say.pagination_previous: Previous page": "前のページ",
  "deps/extra/data_table/pagination.Say.pagination_next: Next page": "次のページ",
  "site/src/account_screen.Say.your_account: Your account": "アカウント",
  "site/src/account_screen.Say.your_name: Name": "お名前",
  "site/src/account_screen.Say.name_hint: The storekeeper sees this on your orders.": "ご注文と一緒に備蓄係に表示されます。",
  "site/src/sign_in.Say.name_hint: As the association knows you, such as “Sato, block 2”.": "「2班 佐藤」のように、町内会でわかるお名前を入力してください。",
  "site/src/account_screen.Say.change_name: Change name": "名前を変更",
  "site/src/account_screen.Say.current_password: Current password": "現在のパスワード",
  "site/src/account_screen.Say.new_password: New password": "新しいパスワード",
  "site/src/account_screen.Say.change_password: Change password": "パスワードを変更",
  "site/src/account_screen.Say.password_changed: Your password has been changed.": "パスワードを変更しました。",
  "site/src/account_screen.Say.renamed: Your name has been changed.": "名前を変更しました。",
  "site/src/app.Say.joined: You've joined": "登録しました",
  "site/src/app.Say.wait_to_be_let_in: The storekeeper will let you in once they know that you're in the association. You can order after that.": "備蓄係が町内会の会員であることを確認して承認すると、注文できるようになります。",
  "site/src/app.Say.go_home: Go to the first page": "最初のページへ",
  "site/src/book_screen.Say.stock_book: Stock book": "在庫台帳",
  "site/src/book_screen.Say.about: Every change to the stock or to a kind's settings, every order that a storekeeper has reduced or canceled for someone else, and every lapse and extension. No line is ever changed or removed.": "在庫と品目の設定の変更、備蓄係によるほかの方の注文の減量・取り消し、および注文の失効と期限の延長をすべて記録しています。記録の書き換えや削除はできません。",
  "site/src/book_screen.Say.no_lines: Nothing has been recorded yet.": "まだ記録がありません。",
  "site/src/book_screen.Say.when: When": "日時",
  "site/src/book_screen.Say.food: Food": "品目",
  "site/src/book_screen.Say.cause: What happened": "内容",
  "site/src/book_screen.Say.change: Change": "増減",
  "site/src/book_screen.Say.in_date_after: In date after": "期限内の残数",
  "site/src/book_screen.Say.reserve: Reserve": "最低備蓄数",
  "site/src/gauge.Say.reserve: Kept in reserve": "備蓄として確保",
  "site/src/book_screen.Say.received: Received": "入庫",
  "site/src/book_screen.Say.handed_over: Handed over": "お渡し済み",
  "site/src/book_screen.Say.used: Used": "使用",
  "site/src/lot_forms.Say.used: It was used in a drill or an emergency": "訓練や災害で使用した",
  "site/src/book_screen.Say.thrown_away: Thrown away": "廃棄",
  "site/src/lot_forms.Say.thrown_away: It was thrown away": "廃棄した",
  "site/src/book_screen.Say.corrected: Corrected": "訂正",
  "site/src/book_screen.Say.reserve_set: Reserve set": "最低備蓄数の設定",
  "site/src/book_screen.Say.settings_changed: Settings changed": "設定の変更",
  "site/src/book_screen.Say.order_reduced: Order reduced": "注文の減量",
  "site/src/book_screen.Say.order_canceled: Order canceled": "注文の取り消し",
  "site/src/book_screen.Say.lot: Lot dated {date}": "賞味期限 {date}",
  "site/src/book_screen.Say.sold: Order {number}, {household}, {price}": "注文{number}、{household}、{price}",
  "site/src/book_screen.Say.reduced: Order {number}, {household}, from {before} to {after}": "注文{number}、{household}、{before}から{after}に変更",
  "site/src/book_screen.Say.closed: Order {number}, {household}, {amount}": "注文{number}、{household}、{amount}",
  "site/src/book_screen.Say.new_name: Name from “{before}” to “{after}”": "品名を「{before}」から「{after}」に変更",
  "site/src/book_screen.Say.new_category: Category from {before} to {after}": "種類を{before}から{after}に変更",
  "site/src/book_screen.Say.new_usual_price: Usual price from {before} to {after}": "通常価格を{before}から{after}に変更",
  "site/src/book_screen.Say.new_sale_price: Sale price from {before} to {after}": "販売価格を{before}から{after}に変更",
  "site/src/book_screen.Say.new_sale_days: Days on sale from {before} to {after}": "販売日数を{before, number}日から{after, number}日に変更",
  "site/src/book_screen.Say.new_collect_days: Days to collect from {before} to {after}": "受け取り日数を{before}から{after}に変更",
  "site/src/book_screen.Say.days: {n}": "{n, number}日",
  "site/src/book_screen.Say.blank: blank": "空欄",
  "site/src/book_screen.Say.order_lapsed: Order lapsed": "注文の失効",
  "site/src/book_screen.Say.automatic: Automatic": "自動",
  "site/src/book_screen.Say.order_extended: Order extended": "期限の延長",
  "site/src/book_screen.Say.extended: Order {number}, {household}, last day from {before} to {after}": "注文{number}、{household}、期限を{before}から{after}に延長",
  "site/src/counter_screen.Say.handovers: Handovers": "受け渡し",
  "site/src/counter_screen.Say.to_hand_over: To hand over": "お渡し待ち",
  "site/src/counter_screen.Say.waiting: Waiting": "順番待ち",
  "site/src/counter_screen.Say.handed_over_today: Handed over today": "本日のお渡し",
  "site/src/counter_screen.Say.taken_today: Taken today": "本日の売上",
  "site/src/counter_screen.Say.order_count: {n, plural, one {# order} other {# orders}}": "{n, number}件",
  "site/src/counter_screen.Say.order_on_paper: Take an order on paper": "紙の注文を入力",
  "site/src/counter_screen.Say.sell: Sell on the spot": "その場で販売",
  "site/src/counter_tables.Say.household: Household": "世帯",
  "site/src/people_screen.Say.household: household": "会員",
  "site/src/counter_tables.Say.quantity: Quantity": "数量",
  "site/src/counter_tables.Say.take_from: Take from": "取り出すロット",
  "site/src/counter_tables.Say.price: Price": "代金",
  "site/src/counter_tables.Say.ordered_on: Ordered": "注文日",
  "site/src/counter_tables.Say.status: Status": "状況",
  "site/src/counter_tables.Say.actions: Actions": "操作",
  "site/src/counter_tables.Say.released_orders: Orders to hand over": "お渡し待ちの注文",
  "site/src/counter_tables.Say.none_released: Nobody has anything to collect.": "お渡し待ちの注文はありません。",
  "site/src/counter_tables.Say.waiting_orders: Waiting orders": "順番待ちの注文",
  "site/src/counter_tables.Say.none_waiting: Nobody is waiting.": "順番待ちの注文はありません。",
  "site/src/counter_tables.Say.hand_over: Hand over": "渡す",
  "site/src/counter_tables.Say.hand_over_order: Hand over order {number}": "注文{number}を渡す",
  "site/src/counter_tables.Say.ask: Hand {amount} of {food} to {household}?": "{household}さんに{food}を{amount}渡しますか？",
  "site/src/counter_tables.Say.pick: {amount} dated {date}": "賞味期限{date}を{amount}",
  "site/src/counter_tables.Say.instructions: Take {picks}, and collect {total}. This can't be undone.": "{picks}取り出し、{total}を受け取ってください。この記録は取り消せません。",
  "site/src/counter_tables.Say.record_it: Record the handover": "お渡しを記録",
  "site/src/counter_tables.Say.recorded: Order {number} has been handed over.": "注文{number}のお渡しを記録しました。",
  "site/src/counter_tables.Say.last_day: Last day": "期限",
  "site/src/counter_tables.Say.extend: Extend": "延長",
  "site/src/counter_tables.Say.extend_order: Extend order {number}": "注文{number}の期限を延長",
  "site/src/counter_tables.Say.new_last_day: New last day": "新しい期限",
  "site/src/counter_tables.Say.extend_hint: Its last day is {date}. The new one can be up to 60 days from today.": "現在の期限は{date}です。今日から60日以内で延長できます。",
  "site/src/counter_tables.Say.save: Save": "保存",
  "site/src/counter_tables.Say.food: Food": "品目",
  "site/src/gauge.Say.missing: Missing from the reserve": "備蓄の不足",
  "site/src/gauge.Say.set_aside: Set aside for orders": "注文の取り置き",
  "site/src/lots_table.Say.set_aside: Set aside": "取り置き",
  "site/src/gauge.Say.surplus: Left over": "余剰",
  "site/src/kind_form.Say.new_kind: A new kind of food": "新しい品目",
  "site/src/kind_form.Say.add_kind: Add this kind": "この品目を追加",
  "site/src/storeroom_screen.Say.add_kind: Add a kind": "品目を追加",
  "site/src/kind_form.Say.kind_name: Name": "品名",
  "site/src/kind_form.Say.category: What it is": "種類",
  "site/src/kind_form.Say.unit: Sold by": "販売単位",
  "site/src/kind_form.Say.usual_price: Usual price (yen)": "通常価格（円）",
  "site/src/kind_form.Say.sale_price: Sale price (yen)": "販売価格（円）",
  "site/src/kind_form.Say.minimum: Minimum reserve": "最低備蓄数",
  "site/src/kind_form.Say.minimum_hint: No sale takes the stock below this.": "販売で在庫がこの数を下回ることはありません。",
  "site/src/kind_form.Say.sale_days: Days on sale": "販売日数",
  "site/src/kind_form.Say.sale_days_hint: A lot goes on sale this long before its date.": "賞味期限の何日前から販売するかを決めます。",
  "site/src/kind_form.Say.settings: Prices and reserve": "価格と最低備蓄数",
  "site/src/kind_form.Say.save: Save": "保存",
  "site/src/kind_form.Say.keep_prices: Orders that have been placed keep their price. Raising the reserve may send released orders back to waiting.": "受付済みの注文の価格は変わりません。最低備蓄数を増やすと、お渡し待ちの注文が順番待ちに戻ることがあります。",
  "site/src/kind_form.Say.remove_kind: Remove this kind": "この品目を削除",
  "site/src/kind_form.Say.ask_to_remove: Remove {food}, and stop keeping a reserve of it?": "{food}を削除し、備蓄をやめますか？",
  "site/src/kind_form.Say.remove: Remove": "削除",
  "site/src/kind_form.Say.collect_days: Days to collect": "受け取り日数",
  "site/src/kind_form.Say.collect_days_hint: An order lapses if it isn't collected in this time. Leave it blank for no last days.": "この日数のうちに受け取りがない注文は失効します。空欄にすると期限はありません。",
  "site/src/kind_screen.Say.terms: Sold at {price} (usually {usual}) from {days, plural, one {# day} other {# days}} before its date": "賞味期限の{days, number}日前から{price}で販売（通常{usual}）",
  "site/src/kind_screen.Say.enter_lot: Enter a lot": "入庫する",
  "site/src/lot_forms.Say.enter_lot: A new lot of {food}": "{food}の入庫",
  "site/src/storeroom_screen.Say.enter_lot: Enter a lot": "入庫する",
  "site/src/kind_screen.Say.in_date: In date": "期限内の在庫",
  "site/src/storeroom_screen.Say.in_date: {amount} in date": "期限内 {amount}",
  "site/src/kind_screen.Say.on_sale: On sale": "販売中",
  "site/src/layout.Say.on_sale: On sale": "販売中",
  "site/src/sale_screen.Say.on_sale: On sale": "販売中",
  "site/src/storeroom_screen.Say.on_sale: {amount} on sale": "販売対象 {amount}",
  "site/src/kind_screen.Say.to_buy: To buy": "必要な購入数",
  "site/src/kind_screen.Say.lots: Lots": "ロット",
  "site/src/kind_screen.Say.minimum: Minimum reserve": "最低備蓄数",
  "site/src/kind_screen.Say.settings: Prices and reserve": "価格と最低備蓄数",
  "site/src/layout.Say.app_name: Pantry Rotation Sale": "備蓄品ローテーション販売",
  "site/src/layout.Say.sign_in_again: Sign in again": "再ログイン",
  "site/src/layout.Say.sign_out: Sign out": "ログアウト",
  "site/src/layout.Say.storeroom: Storeroom": "備蓄倉庫",
  "site/src/layout.Say.people: People": "会員",
  "site/src/layout.Say.my_orders: My orders": "注文状況",
  "site/src/layout.Say.cancel: Cancel": "キャンセル",
  "site/src/layout.Say.handovers: Handovers": "受け渡し",
  "site/src/lot_forms.Say.add_lot: Add this lot": "このロットを登録",
  "site/src/lot_forms.Say.best_before: Best-before date": "賞味期限",
  "site/src/lots_table.Say.best_before: Best before": "賞味期限",
  "site/src/offer_card.Say.best_before: Best before {date}": "賞味期限 {date}",
  "site/src/order_parts.Say.best_before: Best before {date}": "賞味期限 {date}",
  "site/src/lot_forms.Say.label: Label (optional)": "メモ（任意）",
  "site/src/lots_table.Say.label: Label": "メモ",
  "site/src/lot_forms.Say.label_hint: The maker, or where it's kept. Households see this too.": "メーカーや保管場所など。会員にも表示されます。",
  "site/src/lot_forms.Say.correct_lot: Correct this lot": "ロットの訂正",
  "site/src/lot_forms.Say.write_off_from: Write off food dated {date}": "賞味期限{date}の在庫を減らす",
  "site/src/lot_forms.Say.write_off_hint: This is recorded even if it leaves less than the reserve. Released orders may then go back to waiting.": "最低備蓄数を下回る場合も記録されます。その場合、お渡し待ちの注文が順番待ちに戻ることがあります。",
  "site/src/lot_forms.Say.reason: What happened": "理由",
  "site/src/lot_forms.Say.never_there: It was entered by mistake": "誤って登録した",
  "site/src/lot_forms.Say.write_off: Write it off": "在庫から減らす",
  "site/src/lot_forms.Say.quantity: Quantity": "数量",
  "site/src/lot_forms.Say.save: Save": "保存",
  "site/src/lots_table.Say.write_off: Write off": "廃棄・使用",
  "site/src/lots_table.Say.no_lots: There are no lots yet. Enter each one with its best-before date.": "まだロットがありません。賞味期限ごとに入庫してください。",
  "site/src/lots_table.Say.state: State": "状態",
  "site/src/lots_table.Say.fresh: On sale from {date}": "{date}から販売",
  "site/src/lots_table.Say.aging: On sale · {days_left}": "販売中・{days_left}",
  "site/src/lots_table.Say.correct: Correct": "訂正",
  "site/src/lots_table.Say.lots: Lots": "ロット",
  "site/src/lots_table.Say.quantity: Quantity": "数量",
  "site/src/lots_table.Say.actions: Actions": "操作",
  "site/src/my_orders_screen.Say.no_orders: You have no open orders.": "受付中の注文はありません。",
  "site/src/my_orders_screen.Say.see_the_sale: See what's on sale": "販売中の品を見る",
  "site/src/my_orders_screen.Say.to_collect: Ready to collect": "受け取れる注文",
  "site/src/my_orders_screen.Say.to_pay: To pay at the handover": "受け取り時のお支払い",
  "site/src/my_orders_screen.Say.ahead: {n, plural, =0 {Yours is next} one {# order is ahead of yours} other {# orders are ahead of yours}}": "{n, plural, =0 {次はあなたの番です} other {前に#件の注文があります}}",
  "site/src/my_orders_screen.Say.once_restocked: It will be released once the reserve can spare it.": "備蓄に余裕ができしだい、お渡しできるようになります。",
  "site/src/my_orders_screen.Say.ran_short: Some of the food that was on sale has passed its date or been lost. You can wait for more to go on sale, or cancel.": "販売中の品の一部が、期限切れなどでなくなりました。次の販売を待つことも、キャンセルすることもできます。",
  "site/src/my_orders_screen.Say.earlier: Earlier orders": "これまでの注文",
  "site/src/my_orders_screen.Say.by_storekeeper: Canceled by the storekeeper": "備蓄係が取り消し",
  "site/src/my_orders_screen.Say.reduced: Reduced by the storekeeper on {date}, from {before} to {after}": "{date}に備蓄係が{before}から{after}に減らしました",
  "site/src/my_orders_screen.Say.collect_by: Collect it by {date}, or it lapses.": "{date}までにお受け取りください。過ぎると失効します。",
  "site/src/my_orders_screen.Say.reduce_to: Reduce it to {room} or fewer.": "数量を{room}以下に減らしてください。",
  "site/src/my_orders_screen.Say.reduce_by: Reduce it to {room} or fewer by {date}. It lapses if there still isn't enough.": "{date}までに数量を{room}以下に減らしてください。不足したままだと失効します。",
  "site/src/my_orders_screen.Say.no_room: Reducing it won't help at present.": "いまは数量を減らしても解消しません。",
  "site/src/my_orders_screen.Say.no_room_by: Reducing it won't help at present. It lapses after {date} if there still isn't enough.": "いまは数量を減らしても解消しません。{date}を過ぎても不足したままだと失効します。",
  "site/src/my_orders_screen.Say.my_orders: My orders": "注文状況",
  "site/src/my_orders_screen.Say.order_count: {n, plural, one {# order} other {# orders}}": "{n, number}件",
  "site/src/offer_card.Say.price_for: for {amount}": "／{amount}",
  "site/src/offer_card.Say.percent_off: {percent}% off": "{percent}%引き",
  "site/src/offer_card.Say.usually: Usually": "通常",
  "site/src/offer_card.Say.ready_now: Ready now": "すぐ渡せる数",
  "site/src/offer_card.Say.after_restocking: After restocking": "補充後に渡せる数",
  "site/src/offer_card.Say.reserve_stays: No sale takes the stock below {amount}.": "販売で在庫が{amount}を下回ることはありません。",
  "site/src/offer_card.Say.orders_waiting: {n, plural, one {# order is} other {# orders are}} waiting.": "{n, number}件が順番待ちです。",
  "site/src/offer_card.Say.all_ordered: All of this has been ordered.": "すべて注文済みです。",
  "site/src/offer_card.Say.how_many: How many": "数量",
  "site/src/offer_card.Say.how_many_of: How many of {name}": "{name}の数量",
  "site/src/offer_card.Say.order: Order": "注文する",
  "site/src/offer_card.Say.join_queue: Join the queue": "順番待ちで注文",
  "site/src/offer_card.Say.will_be_ready: {total}, to pay when you collect it.": "{total}（受け取り時にお支払い）",
  "site/src/offer_card.Say.will_wait: {total}. It will wait until replacements come.": "{total}（補充されるまでお待ちいただきます）",
  "site/src/order_parts.Say.released: Ready to collect": "お渡しできます",
  "site/src/order_parts.Say.needs_replacements: Waiting for replacements": "補充待ち",
  "site/src/order_parts.Say.needs_aging_food: Not enough on sale": "販売分が不足",
  "site/src/order_parts.Say.canceled: Canceled": "キャンセル済み",
  "site/src/order_parts.Say.order_number: Order {number}": "注文{number}",
  "site/src/order_parts.Say.is_ready: Order {number} is ready to collect.": "注文{number}はすぐにお渡しできます。",
  "site/src/order_parts.Say.is_queued: Order {number} is in the queue.": "注文{number}を順番待ちで受け付けました。",
  "site/src/order_parts.Say.dated_early: Has food dated {date}, before the last day.": "受け取り期限より前の{date}に賞味期限を迎える品があります。",
  "site/src/order_parts.Say.lapsed: Lapsed": "失効",
  "site/src/order_parts.Say.not_collected: Not collected": "受け取りなし",
  "site/src/order_parts.Say.handed_over: Handed over": "お渡し済み",
  "site/src/order_changes.Say.reduce: Reduce": "減らす",
  "site/src/order_changes.Say.reduce_order: Reduce order {number}": "注文{number}の数量を減らす",
  "site/src/order_changes.Say.keeps_place: The order keeps its place in the queue.": "順番は変わりません。",
  "site/src/order_changes.Say.new_quantity: New quantity": "変更後の数量",
  "site/src/order_changes.Say.cancel_order: Cancel order {number}": "注文{number}をキャンセル",
  "site/src/order_changes.Say.ask_to_cancel: Cancel order {number}?": "注文{number}をキャンセルしますか？",
  "site/src/order_changes.Say.loses_place: It loses its place, and its food goes to the next in the queue.": "順番はなくなり、品物は次の方に回ります。",
  "site/src/order_changes.Say.cancel_it: Cancel the order": "注文をキャンセル",
  "site/src/order_changes.Say.keep_it: Keep it as it is": "そのままにする",
  "site/src/order_changes.Say.save: Save": "保存",
  "site/src/order_changes.Say.cancel: Cancel": "キャンセル",
  "site/src/people_screen.Say.at_the_door: Waiting to be let in": "承認待ち",
  "site/src/people_screen.Say.at_the_door_hint: Only let in someone whom you know to be in the association.": "町内会の会員だと確認できた方だけを承認してください。",
  "site/src/people_screen.Say.let_in: Let in": "承認する",
  "site/src/people_screen.Say.turn_away: Turn away": "お断りする",
  "site/src/people_screen.Say.person_name: Name": "名前",
  "site/src/people_screen.Say.email: Email": "メールアドレス",
  "site/src/people_screen.Say.role: Role": "役割",
  "site/src/people_screen.Say.invited: Invited": "招待中",
  "site/src/people_screen.Say.disabled: Disabled": "停止中",
  "site/src/people_screen.Say.enable: Enable": "利用を再開",
  "site/src/people_screen.Say.disable: Disable": "利用を停止",
  "site/src/people_screen.Say.withdraw: Withdraw invitation": "招待を取り消す",
  "site/src/people_screen.Say.make: Make {role}": "{role}にする",
  "site/src/people_screen.Say.were_withdrawn: These invitations were withdrawn, since an admin was removed. Invite again anyone who should still have one.": "管理者の停止または降格にともない、次の招待を取り消しました。必要な方は、もう一度招待してください。",
  "site/src/people_screen.Say.invited_as: {name} ({email}), as {role}": "{name}（{email}）：{role}への招待",
  "site/src/people_screen.Say.invite_someone: Invite someone": "招待",
  "site/src/people_screen.Say.their_name: Their name": "相手のお名前",
  "site/src/people_screen.Say.their_email: Their email": "相手のメールアドレス",
  "site/src/people_screen.Say.their_role: Their role": "相手の役割",
  "site/src/people_screen.Say.admin_warning: An admin can demote or disable any other admin, including you.": "管理者は、あなたを含むほかの管理者を降格・停止できます。",
  "site/src/people_screen.Say.invite: Invite": "招待する",
  "site/src/people_screen.Say.invitation_sent: The invitation is on its way.": "招待メールを送ります。",
  "site/src/people_screen.Say.newcomer: newcomer": "未承認",
  "site/src/people_screen.Say.storekeeper: storekeeper": "備蓄係",
  "site/src/people_screen.Say.admin: admin": "管理者",
  "site/src/people_screen.Say.people: People": "会員",
  "site/src/people_screen.Say.actions: Actions": "操作",
  "site/src/pickup_notice.Say.pickup: Pickup": "受け取り",
  "site/src/pickup_notice.Say.not_set: Tell households where and when to collect their orders.": "受け取りの場所と日時を会員に知らせましょう。",
  "site/src/pickup_notice.Say.change_notice: Change the pickup notice": "受け取りの案内を変更",
  "site/src/pickup_notice.Say.where_and_when: Where and when": "場所と日時",
  "site/src/pickup_notice.Say.example: Saturdays from 10 to 12, at the storehouse in the park": "毎週土曜10時〜12時、公園の防災倉庫にて",
  "site/src/pickup_notice.Say.alter: Change": "変更",
  "site/src/pickup_notice.Say.save: Save": "保存",
  "site/src/request_parts.Say.tell_me: Tell me when there's more": "注文できるようになったら知らせる",
  "site/src/request_parts.Say.asked: You've asked to be emailed when there's more. That holds no food and no place for you.": "注文できるようになったらメールでお知らせします。お取り置きや順番の確保はしていません。",
  "site/src/request_parts.Say.withdraw: Withdraw the request": "お知らせを取り消す",
  "site/src/request_parts.Say.not_on_sale: None of this is on sale at the moment.": "いまは販売していません。",
  "site/src/reset_screens.Say.forgot: Forgot your password?": "パスワードをお忘れですか？",
  "site/src/reset_screens.Say.send_link: Send a link": "リンクを送る",
  "site/src/reset_screens.Say.link_sent: If that address has an account, a link is on its way. We send at most one every ten minutes. If your invitation has expired, ask to be invited again.": "そのアドレスのアカウントがあれば、リンクをお送りします。送信は10分に1回までです。招待の期限が切れた場合は、もう一度招待してもらってください。",
  "site/src/reset_screens.Say.back: Back": "戻る",
  "site/src/reset_screens.Say.choose: Choose a password": "パスワードの設定",
  "site/src/reset_screens.Say.is_set: Your password has been set.": "パスワードを設定しました。",
  "site/src/reset_screens.Say.sign_in: Sign in with it": "このパスワードでログイン",
  "site/src/sign_in.Say.sign_in: Sign in": "ログイン",
  "site/src/reset_screens.Say.password: Password": "パスワード",
  "site/src/reset_screens.Say.set_password: Set password": "パスワードを設定",
  "site/src/reset_screens.Say.new_link: Get a new link": "新しいリンクを受け取る",
  "site/src/reset_screens.Say.email: Email": "メールアドレス",
  "site/src/sale_screen.Say.how_it_works: Our emergency food is sold at a discount as it nears its date. Whatever the reserve can't spare yet waits until the storekeeper has bought replacements.": "賞味期限が近づいた備蓄品を割引価格でお分けします。備蓄に余裕がない分は、備蓄係が補充するまで順番待ちになります。",
  "site/src/sale_screen.Say.nothing_on_sale: Nothing is nearing its date at the moment. Please look again later.": "いまは賞味期限の近い品がありません。また後日ご覧ください。",
  "site/src/sign_in.Say.pitch: Take home the association's emergency food at a discount before it reaches its date.": "町内会の備蓄品を、賞味期限が来る前に割引価格でご家庭へ。",
  "site/src/sign_in.Say.promise: No sale dips into the reserve that we keep for a disaster.": "災害に備える最低限の備蓄を、販売で減らすことはありません。",
  "site/src/sign_in.Say.welcome: Welcome": "ようこそ",
  "site/src/sign_in.Say.create_account: Create an account": "新規登録",
  "site/src/sign_in.Say.code_sent: We've emailed you a code.": "メールでコードをお送りしました。",
  "site/src/sign_in.Say.code: Code": "コード",
  "site/src/sign_in.Say.join: Join": "登録する",
  "site/src/sign_in.Say.session_ended: Your session has ended.": "ログインの有効期限が切れました。",
  "site/src/sign_in.Say.as_visitor: Continue as a visitor": "ログインせずに続ける",
  "site/src/sign_in.Say.app_name: Pantry Rotation Sale": "備蓄品ローテーション販売",
  "site/src/sign_in.Say.email: Email": "メールアドレス",
  "site/src/sign_in.Say.password: Password": "パスワード",
  "site/src/sign_in.Say.forgot: Forgot your password?": "パスワードをお忘れですか？",
  "site/src/sign_in.Say.back: Back": "戻る",
  "site/src/sign_in.Say.your_name: Name": "お名前",
  "site/src/sign_in.Say.sign_in_again: Sign in again": "再ログイン",
  "site/src/spot_sale.Say.nothing_on_sale: Nothing is on sale at the moment.": "いま販売中の品はありません。",
  "site/src/spot_sale.Say.buyer: Neighbor's name": "購入する方のお名前",
  "site/src/spot_sale.Say.available: {price} each. {ready} can be sold now.": "単価{price}。いま{ready}まで販売できます。",
  "site/src/spot_sale.Say.total: Total": "合計",
  "site/src/spot_sale.Say.confirm: Confirm the sale": "販売を確定",
  "site/src/spot_sale.Say.has_changed: The food's price or details have changed. Check the total, and confirm again.": "品目の価格または内容が変わりました。合計を確認して、もう一度確定してください。",
  "site/src/spot_sale.Say.sold: Sold as order {number}": "注文{number}として販売しました",
  "site/src/spot_sale.Say.sell: Sell on the spot": "その場で販売",
  "site/src/spot_sale.Say.close: Close": "閉じる",
  "site/src/spot_sale.Say.take_from: Take from": "取り出すロット",
  "site/src/stock_notes.Say.expired: Past its date, and not counted: {amount}": "期限切れ（備蓄に数えません）：{amount}",
  "site/src/stock_notes.Say.unfillable: Ordered, but waiting for more to go on sale: {amount}. Buying won't release these.": "販売分が足りない注文：{amount}。購入しても解消されません。",
  "site/src/stock_notes.Say.lasts_until: If nothing is bought, the reserve holds through {date}.": "買い足さない場合、最低備蓄数を保てるのは{date}までです。",
  "site/src/stock_notes.Say.for_reserve: {amount} to restore the reserve": "備蓄の回復に{amount}",
  "site/src/stock_notes.Say.for_queue: {amount} to clear the queue": "順番待ちの解消に{amount}",
  "site/src/storeroom_screen.Say.no_kinds: Start by adding a kind of food, such as rice or water, with its minimum reserve.": "まず、お米や水などの品目と最低備蓄数を登録してください。",
  "site/src/storeroom_screen.Say.shopping_list: Shopping list": "買い物リスト",
  "site/src/storeroom_screen.Say.shopping_hint: Waiting orders are released as soon as you enter what you've bought.": "購入した分を入庫すると、順番待ちの注文をすぐに渡せるようになります。",
  "site/src/storeroom_screen.Say.nothing_to_buy: There's nothing to buy. Every reserve is met, and no order is waiting for replacements.": "購入が必要なものはありません。備蓄は足りていて、補充待ちの注文もありません。",
  "site/src/storeroom_screen.Say.storeroom: Storeroom": "備蓄倉庫",
  "site/src/storeroom_screen.Say.stock_book: Stock book": "在庫台帳",
  "site/src/words.Say.bags: {n, plural, one {# bag} other {# bags}}": "{n, number}袋",
  "site/src/words.Say.bottles: {n, plural, one {# bottle} other {# bottles}}": "{n, number}本",
  "site/src/words.Say.cans: {n, plural, one {# can} other {# cans}}": "{n, number}缶",
  "site/src/words.Say.packs: {n, plural, one {# pack} other {# packs}}": "{n, number}パック",
  "site/src/words.Say.boxes: {n, plural, one {# box} other {# boxes}}": "{n, number}箱",
  "site/src/words.Say.rice: Rice": "お米",
  "site/src/words.Say.water: Water": "水",
  "site/src/words.Say.canned: Canned food": "缶詰",
  "site/src/words.Say.other: Something else": "その他",
  "site/src/words.Say.days_left: {n, plural, =0 {Last day} one {# day left} other {# days left}}": "{n, plural, =0 {本日まで} other {あと#日}}",
  "site/src/words.Say.past_its_date: Past its date": "期限切れ",
  "site/src/paper_order.Say.title: An order on paper": "紙の注文",
  "site/src/paper_order.Say.nothing_left: There's nothing left to order at the moment.": "いま注文できる品はありません。",
  "site/src/paper_order.Say.choose_again: Choose one of the foods that are on sale now.": "いま販売中の品目から選んでください。",
  "site/src/paper_order.Say.neighbor: Neighbor's name": "注文した方のお名前",
  "site/src/paper_order.Say.neighbor_hint: They get no email, so tell them when it's ready.": "メールは届きません。用意ができたら直接お知らせください。",
  "site/src/paper_order.Say.available: {price} each. {all} can be ordered, with {ready} ready now.": "単価{price}。{all}まで注文でき、{ready}はすぐに渡せます。",
  "site/src/paper_order.Say.place: Place the order": "注文を登録",
  "site/src/neighbor_fields.Say.close: Close": "閉じる",
  "site/src/neighbor_fields.Say.food: Food": "品目",
  "site/src/neighbor_fields.Say.quantity: Quantity": "数量",
  "document: Pantry Rotation Sale": "備蓄品ローテーション販売",
  "text: Keep mine": "自分の入力を残す",
  "text: Use theirs": "相手の変更を使う",
  "text: This changed while you were editing.": "編集中に変更されました。",
  "text: This isn't valid.": "入力内容が正しくありません。",
  "text: Enter a whole number.": "整数を入力してください。",
  "text: Enter a date.": "日付を入力してください。",
  "text: Choose one of the options.": "いずれかを選んでください。",
  "text: Part of this form may not have loaded. Continue anyway?": "フォームの一部を読み込めていない可能性があります。続けますか？",
  "text: This form hasn't finished loading. Please try again.": "フォームを読み込み中です。もう一度お試しください。",
  "text: This page changed before you could answer “{text}”": "「{text}」に答える前にページが変わりました。",
  "text: Signing out. Please keep this page open while your changes are sent.": "ログアウト中です。変更の送信が終わるまでページを閉じないでください。",
  "text: You're signed out on this device. Waiting for the server.": "この端末ではログアウトしました。サーバーの応答を待っています。",
  "text: There's nothing at this address.": "このアドレスのページはありません。",
  "text: That wasn't saved, because the server can't be reached. Please try again.": "サーバーに接続できないため、保存されませんでした。もう一度お試しください。",
  "text: Something wasn't saved, because you were being signed in or out. Please try again.": "ログインまたはログアウトの途中だったため、保存されなかった内容があります。もう一度お試しください。",
  "text: {reason} An earlier try may have been saved, so please check.": "{reason} 前回の操作が保存されている可能性があります。ご確認ください。",
  "text: Part of it may have been done, so please check.": "一部は処理された可能性があります。ご確認ください。",
  "text: That wasn't saved, because this has changed since you opened it. Please check it and try again.": "開いた後に内容が変わったため、保存されませんでした。確認してからもう一度お試しください。",
  "text: A change wasn't kept, because its item has been closed, replaced or removed.": "対象が終了、置き換え、または削除されたため、変更は保存されませんでした。",
  "text: Waiting for the server. Please keep this page open.": "サーバーの応答を待っています。ページを閉じないでください。",
  "text: This page couldn't be brought up to date. It will keep trying.": "ページを更新できませんでした。引き続き試します。",
  "text: It will keep trying.": "引き続き試します。",
  "text: That was saved, but this page couldn't be brought up to date. {reason}": "保存しましたが、ページを更新できませんでした。{reason}",
  "text: A change made by the previous account may or may not have been saved.": "前のアカウントでの変更が保存されたかどうか確認できません。",
  "text: Your last change may not have been saved before you left. Please check.": "ページを離れる前の変更が保存されていない可能性があります。ご確認ください。",
  "text: Your last change wasn't saved before you left.": "ページを離れる前の変更は保存されませんでした。",
  "text: There have been too many tries. Please wait a while, and try again.": "試行回数が多すぎます。しばらく待ってからお試しください。",
  "text: Your earlier try was saved, so this one wasn't sent. Please check.": "前回の操作が保存済みのため、今回は送信しませんでした。ご確認ください。",
  "text: Your earlier try may have been saved, so this one wasn't sent. Please check, and try again if you still need to.": "前回の操作が保存されている可能性があるため、今回は送信しませんでした。確認し、必要ならもう一度お試しください。",
  "text: That didn't get through, and wasn't saved. Please try again.": "送信できず、保存されませんでした。もう一度お試しください。",
  "text: This page is out of date. Please reload it.": "ページが古くなっています。再読み込みしてください。",
  "text: That was saved, but this page is out of date. Please reload it.": "保存しましたが、ページが古くなっています。再読み込みしてください。",
  "text: That was saved, but the server's reply was lost. Please reload the page.": "保存しましたが、サーバーの応答が届きませんでした。再読み込みしてください。",
  "text: The server isn't answering, so your change may not have been saved. This page will keep checking.": "サーバーが応答しないため、変更が保存されていない可能性があります。引き続き確認します。",
  "text: The change that this page was checking on was saved after all.": "確認中だった変更は保存されていました。",
  "text: That was the same as your earlier try, so it's been saved only once.": "前回と同じ操作だったため、1回だけ保存しました。",
  "text: The server refused to sign you out, so you may still be signed in.": "ログアウトできませんでした。ログインしたままの可能性があります。",
  "text: The server didn't answer. Please try again.": "サーバーが応答しませんでした。もう一度お試しください。",
  "text: You're signed in now. Please try again.": "ログインしました。もう一度お試しください。",
  "text: Done": "完了",
  "text: Dismiss": "閉じる",
  "text: Enter the year in full.": "年は4桁で入力してください。",
  "text: That could be two numbers. Write {whole} or {decimal}.": "2通りに読める数です。{whole}か{decimal}と入力してください。",
  "text: You typed {typed}, which this field would take for {value}.": "{typed}と入力されていますが、この欄では{value}として扱われます。",
  "text: This changed to “{text}” while you were editing.": "編集中に「{text}」に変更されました。",
  "text: This page has changed, and your text may not have been saved. You had typed: “{text}”": "ページが変わったため、入力内容が保存されていない可能性があります。入力内容：「{text}」",
  "text: This page changed as it loaded, so nothing was done. Please try again.": "読み込み中にページが変わったため、何も行いませんでした。もう一度お試しください。",
  "text: Some of what you typed was missed while the form was busy. Please check the form before you send it.": "処理中の入力の一部を受け付けられませんでした。送信する前にご確認ください。",
  "text: The form was busy, so it didn't take what you typed: “{text}”": "処理中のため、次の入力を受け付けられませんでした：「{text}」",
  "text: The form was busy, so your last press didn't count.": "処理中のため、直前の操作を受け付けられませんでした。",
  "text: This is required.": "入力してください。",
  "text: Some changes haven't been saved. Sign out anyway?": "保存されていない変更があります。ログアウトしますか？",
  "text: That changed just as you pressed it, so nothing was done. Please check it and press again.": "押した瞬間に内容が変わったため、何も行いませんでした。確認してからもう一度押してください。",
  "text: Please sign in.": "ログインしてください。",
  "text: The server refused that.": "サーバーが受け付けませんでした。",
  "text: Something went wrong.": "問題が発生しました。",
  "text: The server can't be reached. Please try again.": "サーバーに接続できません。もう一度お試しください。",
  "text: This may or may not have been saved. Please check.": "保存されたかどうか確認できません。ご確認ください。",
  "text: This page did not load fully.": "ページを最後まで読み込めませんでした。",
  "text: Reload": "再読み込み",
  "text: (what you haven't saved will be lost)": "（保存していない内容は失われます）",
  "text: What you had typed here has been put back.": "入力途中の内容を復元しました。",
  "text: Enter a price from 0 to 1,000,000 yen.": "0〜1,000,000円の価格を入力してください。",
  "text: Enter a number of days from 1 to 730.": "1〜730の日数を入力してください。",
  "text: Enter a number of days from 1 to 60.": "1〜60の日数を入力してください。",
  "text: Enter a number from 0 to 1,000,000.": "0〜1,000,000の数を入力してください。",
  "text: Enter a number from 1 to 1,000,000.": "1〜1,000,000の数を入力してください。",
  "text: Keep this to 200 characters.": "200文字以内で入力してください。",
  "text: Enter a name of up to 60 characters.": "名前を60文字以内で入力してください。",
  "text: The sale price has to be below the usual price.": "販売価格は通常価格より安くしてください。",
  "text: Enter a name of up to 100 characters.": "名前を100文字以内で入力してください。",
  "text: Your account may have been created. If you can't sign in, try again.": "アカウントは作成済みかもしれません。ログインできなければ、もう一度お試しください。",
  "text: Cancel": "キャンセル",
  "text: OK": "OK",
  "text: Notifications": "お知らせ",
  "text: This browser is too old for this page, so parts of it may not work.": "ブラウザーが古いため、一部が動かないことがあります。",
  "text: A kind can't be removed while it has lots or open orders.": "ロットや受付中の注文がある品目は削除できません。",
  "text: A password has to be 1 to 4,096 bytes.": "パスワードは1〜4,096バイトにしてください。",
  "text: A service that this site needs isn't available. Please try again.": "必要なサービスを利用できません。もう一度お試しください。",
  "text: Enter fewer than were ordered. For more, place another order.": "注文した数より少ない数を入力してください。増やす場合は、新しく注文してください。",
  "text: None of that lot is left.": "そのロットはもう残っていません。",
  "text: None of that is on sale at the moment.": "その品目はいま販売していません。",
  "text: Some of that can be ordered now.": "その品目はいま注文できます。",
  "text: Sign in again first.": "もう一度ログインしてください。",
  "text: That account has been disabled.": "そのアカウントは停止されています。",
  "text: That account may be in use, so it can't be withdrawn.": "そのアカウントはすでに使われている可能性があるため、招待を取り消せません。",
  "text: That account needs a code to sign in, and this page can't take one.": "そのアカウントのログインにはコードが必要ですが、このページでは入力できません。",
  "text: That code is wrong or has expired.": "コードが違うか、期限が切れています。",
  "text: That date has already passed.": "その日付はすでに過ぎています。",
  "text: That didn't go through, because this has changed since you saw it. Please check it and try again.": "表示した後に内容が変わったため、処理しませんでした。確認してからもう一度お試しください。",
  "text: That email address already has an account. If it's yours, sign in.": "そのメールアドレスは登録済みです。ご自身のものならログインしてください。",
  "text: That isn't a valid email address.": "メールアドレスが正しくありません。",
  "text: That isn't a valid name or email address.": "名前またはメールアドレスが正しくありません。",
  "text: That isn't your current password.": "現在のパスワードが違います。",
  "text: That isn't your password.": "パスワードが違います。",
  "text: That kind of food has been removed.": "その品目は削除されました。",
  "text: That name or email address already has an account.": "その名前またはメールアドレスは登録済みです。",
  "text: That name or email address already has an account. If it's yours, sign in.": "その名前またはメールアドレスは登録済みです。ご自身のものならログインしてください。",
  "text: That order has already been handed over.": "その注文はすでにお渡し済みです。",
  "text: That order has been canceled.": "その注文はキャンセルされています。",
  "text: That order has lapsed.": "その注文は失効しています。",
  "text: That order's last day has passed.": "その注文の期限は過ぎています。",
  "text: That order has no last day.": "その注文には期限がありません。",
  "text: Choose a day after the order's last day.": "現在の期限より後の日付を選んでください。",
  "text: Choose a day that's at most 60 days from today.": "今日から60日以内の日付を選んでください。",
  "text: That order has to wait. There isn't enough aging food above the reserve for it.": "その注文はまだ渡せません。最低備蓄数を超える販売分が足りません。",
  "text: That password is too common.": "そのパスワードは推測されやすいため使えません。",
  "text: The lot doesn't have that many.": "そのロットの在庫数を超えています。",
  "text: The password can't be the name that you sign in with.": "ログイン名と同じパスワードは使えません。",
  "text: The password is too long. It can be at most {count} bytes.": "パスワードが長すぎます。{count}バイト以内にしてください。",
  "text: The password is too long. It can have at most {count} characters.": "パスワードが長すぎます。{count}文字以内にしてください。",
  "text: The password is too short. It needs at least {count} characters.": "パスワードが短すぎます。{count}文字以上にしてください。",
  "text: The reserve can only spare {count} now. For more, take an order on paper.": "最低備蓄数を保つため、いま渡せるのは{count}点までです。それを超える分は、紙の注文で受け付けてください。",
  "text: The reserve can't spare any more of that until replacements come. Take an order on paper.": "最低備蓄数を保つため、補充されるまでこれ以上は渡せません。紙の注文で受け付けてください。",
  "text: The storekeeper hasn't let you in yet.": "備蓄係の承認がまだです。",
  "text: The unit can't change while there are open orders.": "受付中の注文がある間は、販売単位を変更できません。",
  "text: There are only {count} left to order.": "注文できるのは残り{count}点です。",
  "text: There have been too many attempts. Try again later.": "試行回数が多すぎます。しばらくしてからお試しください。",
  "text: There's already a kind with that name.": "同じ名前の品目がすでにあります。",
  "text: There's none of that left to order.": "注文できる分はもう残っていません。",
  "text: There's nothing here.": "見つかりません。",
  "text: This link has been used or has expired.": "このリンクは使用済みか、期限が切れています。",
  "text: This site can't send email yet.": "このサイトはまだメールを送信できません。",
  "text: This site has no room to save that. Please try again later.": "保存する空きがありません。しばらくしてからお試しください。",
  "text: Those details don't match an account.": "メールアドレスまたはパスワードが違います。",
  "text: You aren't allowed to do that.": "その操作をする権限がありません。",
  "text: You don't have enough storage left for that.": "保存できる容量が足りません。",
  "text: You don't have permission to do that.": "その操作をする権限がありません。",
  "text: You need an invitation to join.": "登録には招待が必要です。",
  "text: You sign in with your organization's account, so you can't add another way to sign in.": "組織のアカウントでログインしているため、別のログイン方法は追加できません。",
  "text: You've already been invited. To choose a password, open the link in your invitation. If that's lost or has expired, ask to be invited again.": "すでに招待されています。招待メールのリンクを開いてパスワードを決めてください。メールが見つからないか期限が切れた場合は、もう一度招待してもらってください。",
  "text: Your account has been created. Please sign in.": "アカウントを作成しました。ログインしてください。"
}
