{
  "deps/extra/data_table/data_table.Say.table_search: Search": "Tìm kiếm",
  "deps/extra/data_table/data_table.Say.table_filter: Filter by {column}": "Lọc theo {column}",
  "deps/extra/data_table/data_table.Say.table_filter_in_use: Filter by {column} ({count, number})": "Lọc theo {column} ({count, number})",
  "deps/extra/data_table/data_table.Say.table_yes: Yes": "Có",
  "deps/extra/data_table/data_table.Say.table_no: No": "Không",
  "deps/extra/data_table/data_table.Say.table_number: {n, number}": "{n, number}",
  "deps/extra/data_table/data_table.Say.table_reset: Reset": "Đặt lại",
  "deps/extra/data_table/data_table.Say.table_columns: Columns": "Cột",
  "deps/extra/data_table/data_table.Say.table_resize: Resize {column}": "Đổi độ rộng cột {column}",
  "deps/extra/data_table/data_table.Say.table_sort: Sort by": "Sắp xếp theo",
  "deps/extra/data_table/data_table.Say.table_unsorted: Default order": "Thứ tự mặc định",
  "deps/extra/data_table/data_table.Say.table_ascending: {column}, ascending": "{column}, tăng dần",
  "deps/extra/data_table/data_table.Say.table_descending: {column}, descending": "{column}, giảm dần",
  "deps/extra/data_table/data_table.Say.table_sort_rank: {column}, sort {rank, number}": "{column}, ưu tiên {rank, number}",
  "deps/extra/data_table/data_table.Say.table_blank: (blank)": "(trống)",
  "deps/extra/data_table/data_table.Say.table_loading: Loading…": "Đang tải…",
  "deps/extra/data_table/data_table.Say.table_no_rows: Nothing here yet": "Chưa có gì",
  "deps/extra/data_table/data_table.Say.table_no_matches: No results": "Không có kết quả",
  "deps/extra/data_table/data_table.Say.table_no_matches_hint: Try other words, or fewer filters.": "Hãy thử từ khác hoặc bớt bộ lọc.",
  "deps/extra/data_table/data_table.Say.table_clear_filters: Clear filters": "Xóa bộ lọc",
  "deps/extra/data_table/data_table.Say.table_select_row: Select {row}": "Chọn {row}",
  "deps/extra/data_table/data_table.Say.table_select_page: Select all rows shown": "Chọn mọi dòng đang hiện",
  "deps/extra/data_table/data_table.Say.table_select_all: Select all {total, number}": "Chọn cả {total, number}",
  "deps/extra/data_table/data_table.Say.table_selected: {count, number} of {total, number} selected": "Đã chọn {count, number} trên {total, number}",
  "deps/extra/data_table/data_table.Say.table_clear_selection: Clear selection": "Bỏ chọn",
  "deps/extra/data_table/data_table.Say.table_showing: {first, number}–{last, number} of {total, number}": "{first, number}–{last, number} trên {total, number}",
  "deps/extra/data_table/data_table.Say.table_page_size: Rows per page": "Số dòng mỗi trang",
  "deps/extra/data_table/pagination.Say.pagination_pages: Pages": "Các trang",
  "deps/extra/data_table/pagination.Say.pagination_page: Page {page, number}": "Trang {page, number}",
  "deps/extra/data_table/pagination.Say.pagination_number: {page, number}": "{page, number}",
  "deps/extra/data_table/pagination.Say.pagination_previous: Previous page": "Trang trước",
  "deps/extra/data_table/pagination.Say.pagination_next: Next page": "Trang sau",
  "site/src/call_fields.Say.on_file: {count, plural, one {# possible match} other {# possible matches}} on file. Don't tell the caller.": "{count, plural, other {Có # người có thể trùng}} trong hồ sơ. Đừng nói với người gọi.",
  "site/src/call_fields.Say.remove: Remove opposing party {number}": "Xóa bên kia thứ {number}",
  "site/src/case_parts.Say.take_case: Take case {number}": "Nhận hồ sơ {number}",
  "site/src/desk_screen.Say.withdrawn: Stop work on case {number}. A conflict has been found, so it has gone back to the queue.": "Hãy dừng tư vấn hồ sơ {number}. Hồ sơ đã trở lại hàng chờ vì phát hiện xung đột lợi ích.",
  "site/src/match_list.Say.withdrawn: Case {number} is back in the queue. Tell its adviser to stop work.": "Hồ sơ {number} đã trở lại hàng chờ. Hãy báo tư vấn viên dừng tư vấn.",
  "site/src/history_panel.Say.confirmed: Match with case {number} confirmed": "Xác nhận trùng người với hồ sơ {number}",
  "site/src/history_panel.Say.dismissed: Match with case {number} dismissed": "Xác nhận không trùng người với hồ sơ {number}",
  "site/src/history_panel.Say.reopened: Match with case {number} sent back for review": "Yêu cầu đối chiếu lại với hồ sơ {number}",
  "site/src/history_panel.Say.caller_was: The caller was: {party}": "Người gọi trước khi sửa: {party}",
  "site/src/history_panel.Say.opponent_was: The opposing party was: {party}": "Bên kia trước khi sửa: {party}",
  "site/src/history_panel.Say.added: Opposing party added: {party}": "Thêm bên kia: {party}",
  "site/src/history_panel.Say.removed: Opposing party removed: {party}": "Xóa bên kia: {party}",
  "site/src/history_panel.Say.lapsed: Match with case {number} lapsed": "Đối chiếu với hồ sơ {number} hết hiệu lực",
  "site/src/history_panel.Say.passed: {holder} passed it to {colleague}": "{holder} chuyển hồ sơ cho {colleague}",
  "site/src/match_list.Say.called_about: Called about {name}": "Gọi về việc với {name}",
  "site/src/match_list.Say.named_by: Named by {name}": "Do {name} nêu tên",
  "site/src/match_list.Say.also_in: Also in cases: {numbers}": "Cũng có trong hồ sơ: {numbers}",
  "site/src/people_screen.Say.manage: Manage {name}": "Quản lý {name}",
  "site/src/people_screen.Say.give_role: Change role to {role}": "Đổi vai trò thành {role}",
  "site/src/people_screen.Say.stop_advising: Stop {name} from advising?": "Cho {name} ngừng tư vấn?",
  "site/src/prospects.Say.heard_opponent: Heard from the opposing party in case {number}": "Đã nghe bên kia trình bày ở hồ sơ {number}",
  "site/src/prospects.Say.opposed_caller: Heard from this caller's opponent in case {number}": "Đã nghe bên tranh chấp với người gọi này ở hồ sơ {number}",
  "site/src/words.Say.case_name: Case {number}": "Hồ sơ {number}",
  "site/src/words.Say.born: Born {year}": "Sinh năm {year}",
  "site/src/words.Say.adviser: Adviser: {name}": "Tư vấn viên: {name}",
  "site/src/words.Say.passed_by: Passed on by {name}": "Do {name} chuyển giao",
  "site/src/words.Say.open_cases: {count, plural, =0 {No open cases} one {# open case} other {# open cases}}": "{count, plural, =0 {Không có hồ sơ đang mở} other {# hồ sơ đang mở}}",
  "site/src/words.Say.numbered_opponent: Opposing party {number}": "Bên kia thứ {number}",
  "site/src/words.Say.more: and {count} more": "và {count} người khác",
  "document: Never Both Sides": "Never Both Sides",
  "text: This isn't valid.": "Giá trị không hợp lệ.",
  "text: Enter a whole number.": "Hãy nhập một số nguyên.",
  "text: Choose one of the options.": "Hãy chọn một trong các mục.",
  "text: Part of this form may not have loaded. Continue anyway?": "Biểu mẫu có thể chưa tải hết. Vẫn tiếp tục?",
  "text: This form hasn't finished loading. Please try again.": "Biểu mẫu chưa tải xong. Vui lòng thử lại.",
  "text: Keep mine": "Giữ bản của tôi",
  "text: Use theirs": "Dùng bản của họ",
  "text: This changed while you were editing.": "Mục này đã thay đổi trong lúc bạn sửa.",
  "text: A row": "Một mục",
  "text: {row} was removed while you were editing, and you've changed it.": "{row} đã bị xóa trong lúc bạn sửa, nhưng bạn đã thay đổi mục này.",
  "text: {row} changed while you were editing, and you've removed it.": "{row} đã thay đổi trong lúc bạn sửa, nhưng bạn đã xóa mục này.",
  "text: These were put in another order while you were editing.": "Các mục này đã được sắp xếp lại trong lúc bạn sửa.",
  "text: Done": "Xong",
  "text: This page changed before you could answer “{text}”": "Trang đã thay đổi trước khi bạn kịp trả lời “{text}”",
  "text: Signing out. Please keep this page open while your changes are sent.": "Đang đăng xuất. Vui lòng giữ trang mở trong lúc gửi các thay đổi.",
  "text: You're signed out on this device. Waiting for the server.": "Bạn đã đăng xuất trên thiết bị này. Đang chờ máy chủ.",
  "text: There's nothing at this address.": "Không có gì ở địa chỉ này.",
  "text: That wasn't saved, because the server can't be reached. Please try again.": "Chưa lưu được vì không kết nối được máy chủ. Vui lòng thử lại.",
  "text: Something wasn't saved, because you were being signed in or out. Please try again.": "Có nội dung chưa lưu vì bạn đang đăng nhập hoặc đăng xuất. Vui lòng thử lại.",
  "text: {reason} An earlier try may have been saved, so please check.": "{reason} Lần gửi trước có thể đã được lưu, vui lòng kiểm tra.",
  "text: Part of it may have been done, so please check.": "Một phần có thể đã được thực hiện, vui lòng kiểm tra.",
  "text: That wasn't saved, because this has changed since you opened it. Please check it and try again.": "Chưa lưu được vì nội dung đã thay đổi từ lúc bạn mở. Vui lòng kiểm tra rồi thử lại.",
  "text: A change wasn't kept, because its item has been closed, replaced or removed.": "Một thay đổi không được giữ vì mục đó đã bị đóng, thay thế hoặc xóa.",
  "text: Waiting for the server. Please keep this page open.": "Đang chờ máy chủ. Vui lòng giữ trang mở.",
  "text: This page couldn't be brought up to date. It will keep trying.": "Chưa cập nhật được trang. Trang sẽ tiếp tục thử.",
  "text: It will keep trying.": "Trang sẽ tiếp tục thử.",
  "text: That was saved, but this page couldn't be brought up to date. {reason}": "Đã lưu, nhưng chưa cập nhật được trang. {reason}",
  "text: A change made by the previous account may or may not have been saved.": "Chưa rõ một thay đổi của tài khoản trước đã được lưu hay chưa.",
  "text: Your last change may not have been saved before you left. Please check.": "Thay đổi cuối có thể chưa được lưu trước khi bạn rời đi. Vui lòng kiểm tra.",
  "text: Your last change wasn't saved before you left.": "Thay đổi cuối chưa được lưu trước khi bạn rời đi.",
  "text: There have been too many tries. Please wait a while, and try again.": "Đã thử quá nhiều lần. Vui lòng chờ một lát rồi thử lại.",
  "text: Your earlier try was saved, so this one wasn't sent. Please check.": "Lần gửi trước đã được lưu nên lần này không gửi nữa. Vui lòng kiểm tra.",
  "text: Your earlier try may have been saved, so this one wasn't sent. Please check, and try again if you still need to.": "Lần gửi trước có thể đã được lưu nên lần này không gửi nữa. Vui lòng kiểm tra và thử lại nếu cần.",
  "text: That didn't get through, and wasn't saved. Please try again.": "Không gửi được và chưa lưu. Vui lòng thử lại.",
  "text: This page is out of date. Please reload it.": "Trang này đã cũ. Vui lòng tải lại.",
  "text: That was saved, but this page is out of date. Please reload it.": "Đã lưu, nhưng trang này đã cũ. Vui lòng tải lại.",
  "text: That was saved, but the server's reply was lost. Please reload the page.": "Đã lưu, nhưng không nhận được phản hồi của máy chủ. Vui lòng tải lại trang.",
  "text: The server isn't answering, so your change may not have been saved. This page will keep checking.": "Máy chủ không phản hồi nên thay đổi có thể chưa được lưu. Trang sẽ tiếp tục kiểm tra.",
  "text: The change that this page was checking on was saved after all.": "Thay đổi đang được kiểm tra đã lưu thành công.",
  "text: That was the same as your earlier try, so it's been saved only once.": "Nội dung giống lần gửi trước nên chỉ được lưu một lần.",
  "text: The server refused to sign you out, so you may still be signed in.": "Máy chủ từ chối đăng xuất nên có thể bạn vẫn đang đăng nhập.",
  "text: The server didn't answer. Please try again.": "Máy chủ không phản hồi. Vui lòng thử lại.",
  "text: You're signed in now. Please try again.": "Bạn đã đăng nhập. Vui lòng thử lại.",
  "text: Dismiss": "Đóng",
  "text: This page has changed, and your text may not have been saved. You had typed: “{text}”": "Trang đã thay đổi và nội dung có thể chưa được lưu. Bạn đã nhập: “{text}”",
  "text: This page changed as it loaded, so nothing was done. Please try again.": "Trang thay đổi trong lúc tải nên chưa thực hiện gì. Vui lòng thử lại.",
  "text: Some of what you typed was missed while the form was busy. Please check the form before you send it.": "Một phần nội dung bị bỏ sót khi biểu mẫu đang bận. Vui lòng kiểm tra trước khi gửi.",
  "text: The form was busy, so it didn't take what you typed: “{text}”": "Biểu mẫu đang bận nên chưa nhận nội dung bạn nhập: “{text}”",
  "text: The form was busy, so your last press didn't count.": "Biểu mẫu đang bận nên lần bấm vừa rồi không được tính.",
  "text: That could be two numbers. Write {whole} or {decimal}.": "Số này có thể hiểu theo hai cách. Hãy viết {whole} hoặc {decimal}.",
  "text: This is required.": "Mục này là bắt buộc.",
  "text: This changed to “{text}” while you were editing.": "Mục này đã đổi thành “{text}” trong lúc bạn sửa.",
  "text: Some changes haven't been saved. Sign out anyway?": "Có thay đổi chưa được lưu. Vẫn đăng xuất?",
  "text: That changed just as you pressed it, so nothing was done. Please check it and press again.": "Nội dung thay đổi đúng lúc bạn bấm nên chưa thực hiện gì. Vui lòng kiểm tra rồi bấm lại.",
  "text: Please sign in.": "Vui lòng đăng nhập.",
  "text: The server refused that.": "Máy chủ đã từ chối yêu cầu.",
  "text: Something went wrong.": "Đã xảy ra lỗi.",
  "text: The server can't be reached. Please try again.": "Không kết nối được máy chủ. Vui lòng thử lại.",
  "text: This may or may not have been saved. Please check.": "Chưa rõ nội dung đã được lưu hay chưa. Vui lòng kiểm tra.",
  "text: This page did not load fully.": "Trang chưa tải đầy đủ.",
  "text: Reload": "Tải lại",
  "text: (what you haven't saved will be lost)": "(nội dung chưa lưu sẽ mất)",
  "text: What you had typed here has been put back.": "Nội dung bạn nhập ở đây đã được khôi phục.",
  "text: Enter a name of up to 100 characters.": "Hãy nhập tên, tối đa 100 ký tự.",
  "text: Keep the district to 80 characters.": "Tên quận/huyện tối đa 80 ký tự.",
  "text: Enter a question of up to 1,000 characters.": "Hãy nhập câu hỏi, tối đa 1.000 ký tự.",
  "text: Enter a year of four digits, from 1900 on.": "Hãy nhập năm có bốn chữ số, từ 1900 trở đi.",
  "text: Keep the phone number to 30 characters.": "Số điện thoại tối đa 30 ký tự.",
  "text: Enter a note of up to 10,000 characters.": "Hãy nhập ghi chú, tối đa 10.000 ký tự.",
  "text: Your name has been saved.": "Đã lưu tên của bạn.",
  "text: Your name": "Tên của bạn",
  "text: Save name": "Lưu tên",
  "text: Your account": "Tài khoản của bạn",
  "text: Current password": "Mật khẩu hiện tại",
  "text: New password": "Mật khẩu mới",
  "text: Change password": "Đổi mật khẩu",
  "text: Your password has been changed.": "Đã đổi mật khẩu.",
  "text: New email address": "Địa chỉ email mới",
  "text: Your password": "Mật khẩu của bạn",
  "text: Code": "Mã xác nhận",
  "text: Change address": "Đổi địa chỉ",
  "text: Start again": "Làm lại",
  "text: Send a code": "Gửi mã",
  "text: A code is on its way to the new address.": "Mã đang được gửi đến địa chỉ mới.",
  "text: Your address has been changed. Use the new one to sign in.": "Đã đổi địa chỉ. Hãy dùng địa chỉ mới để đăng nhập.",
  "text: Add a match": "Thêm đối chiếu",
  "text: For someone who is on file under a nickname or a misspelling.": "Dành cho người đã có trong hồ sơ dưới biệt danh hoặc tên viết sai.",
  "text: This party": "Người này",
  "text: May be": "Có thể là",
  "text: Cancel": "Hủy",
  "text: Add for review": "Đưa vào đối chiếu",
  "text: Back to the desk": "Về bàn trực",
  "text: Number to call back": "Số điện thoại gọi lại",
  "text: Topic": "Lĩnh vực",
  "text: Question": "Câu hỏi",
  "text: Birth year": "Năm sinh",
  "text: Caller's full name": "Họ tên người gọi",
  "text: Opposing party's full name": "Họ tên bên kia",
  "text: No birth year or district": "Chưa rõ năm sinh, quận/huyện",
  "text: District": "Quận/huyện",
  "text: Open to all advisers": "Mở cho mọi tư vấn viên",
  "text: Hand back": "Trả hồ sơ",
  "text: Close case": "Đóng hồ sơ",
  "text: Correct details": "Sửa thông tin",
  "text: Hand this case back?": "Trả lại hồ sơ này?",
  "text: You'll lose sight of your notes, and you still can't take the other side.": "Bạn sẽ không xem được ghi chú của mình nữa, và vẫn không được nhận hồ sơ của bên kia.",
  "text: Hand it back": "Trả lại",
  "text: Pass to a colleague": "Chuyển cho đồng nghiệp",
  "text: The team has no other adviser.": "Chưa có tư vấn viên nào khác.",
  "text: They'll hold the case at once, and won't see your notes. You'll lose sight of it, and you still can't take the other side.": "Đồng nghiệp sẽ giữ hồ sơ ngay và không xem được ghi chú của bạn. Bạn sẽ không xem được hồ sơ này nữa, và vẫn không được nhận hồ sơ của bên kia.",
  "text: Pass it on": "Chuyển hồ sơ",
  "text: How did it end?": "Kết quả thế nào?",
  "text: You can still read your notes afterward, but can't add to them.": "Sau khi đóng, bạn vẫn đọc được ghi chú nhưng không thể viết thêm.",
  "text: Close it": "Xác nhận đóng",
  "text: First add the note that you're writing, or clear it.": "Hãy lưu hoặc xóa ghi chú đang viết trước đã.",
  "text: Cancel this case?": "Hủy hồ sơ này?",
  "text: No adviser will be able to take it. This can't be undone.": "Sẽ không tư vấn viên nào nhận được hồ sơ. Không thể hoàn tác.",
  "text: Cancel it": "Xác nhận hủy",
  "text: Keep it": "Giữ lại",
  "text: Cancel case": "Hủy hồ sơ",
  "text: against": "tranh chấp với",
  "text: This caller's other cases": "Hồ sơ khác của người gọi này",
  "text: Reading the question is hearing this caller's side, so it shows once you take the case.": "Đọc câu hỏi tức là đã nghe một bên, nên câu hỏi chỉ hiện sau khi bạn nhận hồ sơ.",
  "text: Case": "Số",
  "text: Status": "Trạng thái",
  "text: Called": "Ngày gọi",
  "text: Cases": "Hồ sơ",
  "text: Search by name, district, phone or case number. Accents are optional.": "Tìm theo tên, quận/huyện, số điện thoại hoặc số hồ sơ. Không cần gõ dấu.",
  "text: There are no cases yet.": "Chưa có hồ sơ nào.",
  "text: Same name": "Trùng tên",
  "text: Same name, accents missing": "Trùng tên, thiếu dấu",
  "text: Same letters, other accents": "Cùng chữ, khác dấu",
  "text: Name shortened or reordered": "Tên rút gọn hoặc đảo thứ tự",
  "text: Different name": "Khác tên",
  "text: Same birth year": "Cùng năm sinh",
  "text: Born a year apart": "Năm sinh lệch một năm",
  "text: Birth year unknown": "Chưa rõ năm sinh",
  "text: Different birth year": "Khác năm sinh",
  "text: Same district": "Cùng quận/huyện",
  "text: Similar district": "Quận/huyện gần giống",
  "text: District unknown": "Chưa rõ quận/huyện",
  "text: Different district": "Khác quận/huyện",
  "text: Their opponents look alike too": "Bên còn lại cũng giống nhau",
  "text: Judged different in another match": "Từng được xác nhận là hai người",
  "text: Confirmed as one person": "Đã xác nhận là một người",
  "text: Judged to be different people": "Đã xác nhận là hai người",
  "text: Strong match": "Rất có thể trùng",
  "text: Possible match": "Có thể trùng",
  "text: Weak match": "Ít khả năng trùng",
  "text: Intake desk": "Bàn tiếp nhận",
  "text: Record a call": "Ghi cuộc gọi",
  "text: Waiting, longest first": "Đang chờ, lâu nhất trước",
  "text: No caller is waiting.": "Không có ai đang chờ.",
  "text: Advisers": "Tư vấn viên",
  "text: There are no advisers yet. A coordinator invites them from Team.": "Chưa có tư vấn viên. Điều phối viên có thể mời ở mục Nhân sự.",
  "text: Desk": "Bàn trực",
  "text: Your desk": "Bàn trực của bạn",
  "text: Understood": "Đã hiểu",
  "text: Your open cases": "Hồ sơ bạn đang tư vấn",
  "text: You have no open cases.": "Bạn không có hồ sơ nào đang mở.",
  "text: Cases you can take": "Hồ sơ bạn có thể nhận",
  "text: You haven't heard the other side of these. You'll see the question once you take one.": "Bạn chưa nghe bên kia của các hồ sơ này. Câu hỏi sẽ hiện sau khi bạn nhận.",
  "text: Nothing is waiting for you right now.": "Hiện không có hồ sơ nào chờ bạn.",
  "text: Held for review": "Chờ đối chiếu",
  "text: Ready for an adviser": "Chờ tư vấn viên",
  "text: Being advised": "Đang tư vấn",
  "text: Call recorded": "Ghi nhận cuộc gọi",
  "text: Details corrected": "Sửa thông tin",
  "text: Opened to all advisers": "Mở cho mọi tư vấn viên",
  "text: Taken": "Nhận hồ sơ",
  "text: Handed back": "Trả hồ sơ",
  "text: Back in the queue, because its adviser left": "Trở lại hàng chờ vì tư vấn viên đã ngừng tư vấn",
  "text: Back in the queue, because its adviser had heard the other side": "Trở lại hàng chờ vì tư vấn viên đã nghe bên kia",
  "text: Closed": "Đã đóng",
  "text: Canceled": "Đã hủy",
  "text: History": "Lịch sử",
  "text: If you change a party, their matches go back to a coordinator for review.": "Nếu bạn sửa thông tin của một bên, điều phối viên sẽ phải đối chiếu lại người đó.",
  "text: Save": "Lưu",
  "text: New call": "Cuộc gọi mới",
  "text: Ask for birth years and districts. They tell people with the same name apart.": "Hãy hỏi năm sinh và quận/huyện để phân biệt những người trùng tên.",
  "text: What you've typed hasn't been saved. Leave anyway?": "Nội dung bạn nhập chưa được lưu. Vẫn rời đi?",
  "text: Record the call": "Lưu cuộc gọi",
  "text: Sign out": "Đăng xuất",
  "text: Matches": "Đối chiếu",
  "text: Team": "Nhân sự",
  "text: Sign in again": "Đăng nhập lại",
  "text: The legal aid hotline's intake desk. Every caller gets an adviser who hasn't heard from the other side.": "Bàn tiếp nhận của đường dây trợ giúp pháp lý. Mỗi người gọi được gặp một tư vấn viên chưa từng nghe bên kia.",
  "text: Review again": "Đối chiếu lại",
  "text: Same person": "Cùng một người",
  "text: Different people": "Hai người khác nhau",
  "text: Nobody in this case looks like anyone else on file.": "Không ai trong hồ sơ này giống người ở hồ sơ khác.",
  "text: Matches to review": "Cần đối chiếu",
  "text: Are these the same person? Nobody can take their cases until you decide.": "Đây có phải cùng một người? Chưa ai nhận được hồ sơ của họ cho đến khi bạn quyết định.",
  "text: Every match has been reviewed.": "Đã đối chiếu xong tất cả.",
  "text: New note": "Ghi chú mới",
  "text: Add note": "Lưu ghi chú",
  "text: Advice notes": "Ghi chú tư vấn",
  "text: Only you can read these. Coordinators can't, and nor can a later adviser.": "Chỉ bạn đọc được. Điều phối viên và tư vấn viên nhận hồ sơ sau bạn đều không đọc được.",
  "text: You wrote no notes.": "Bạn không viết ghi chú nào.",
  "text: Your note hasn't been added. Leave anyway?": "Ghi chú chưa được lưu. Vẫn rời đi?",
  "text: Enable account": "Mở khóa tài khoản",
  "text: Disable account": "Khóa tài khoản",
  "text: Withdraw invitation": "Thu hồi lời mời",
  "text: The invitation is on its way.": "Lời mời đang được gửi đi.",
  "text: Invite someone": "Mời người mới",
  "text: Their name": "Họ tên",
  "text: Their email": "Email",
  "text: Their role": "Vai trò",
  "text: A coordinator can demote or disable any other, including you.": "Điều phối viên có thể đổi vai trò hoặc khóa mọi điều phối viên khác, kể cả bạn.",
  "text: Don't invite anyone who has had an account. A second account carries no conflicts over, so they could hear both sides. They can change their address on their account screen.": "Đừng mời người đã từng có tài khoản. Tài khoản thứ hai không mang theo các xung đột của tài khoản cũ, nên họ có thể nghe cả hai bên. Họ có thể tự đổi địa chỉ email ở trang tài khoản.",
  "text: Invite": "Mời",
  "text: Invited": "Đã mời",
  "text: Disabled": "Đã khóa",
  "text: Name": "Họ tên",
  "text: Email": "Email",
  "text: Role": "Vai trò",
  "text: Actions": "Thao tác",
  "text: Their open cases will go back to the queue, without their notes.": "Các hồ sơ đang mở của họ sẽ trở lại hàng chờ, không kèm ghi chú.",
  "text: Go ahead": "Tiếp tục",
  "text: Their adviser": "Từng tư vấn người gọi",
  "text: No conflict": "Không xung đột",
  "text: Conflict": "Xung đột",
  "text: Who can advise": "Ai có thể tư vấn",
  "text: No adviser can take this case. Refer the caller elsewhere, or invite another adviser.": "Không tư vấn viên nào nhận được hồ sơ này. Hãy giới thiệu người gọi đến nơi khác hoặc mời thêm tư vấn viên.",
  "text: Forgot your password?": "Quên mật khẩu?",
  "text: Send a link": "Gửi liên kết",
  "text: If that address has an account, a link is on its way. We send at most one every ten minutes. If your invitation has expired, ask to be invited again.": "Nếu địa chỉ này có tài khoản, liên kết đang được gửi đến. Mỗi mười phút chỉ gửi tối đa một lần. Nếu lời mời đã hết hạn, hãy đề nghị mời lại.",
  "text: Back": "Quay lại",
  "text: Choose a password": "Chọn mật khẩu",
  "text: Your password has been set.": "Đã đặt mật khẩu.",
  "text: Sign in with it": "Đăng nhập bằng mật khẩu này",
  "text: Password": "Mật khẩu",
  "text: Set password": "Đặt mật khẩu",
  "text: Get a new link": "Lấy liên kết mới",
  "text: Your session has ended.": "Phiên làm việc đã kết thúc.",
  "text: Hidden screen": "Màn hình đã ẩn",
  "text: This screen is hidden, because nobody has used it for an hour.": "Màn hình đã được ẩn vì không ai dùng trong một giờ.",
  "text: Continue": "Tiếp tục",
  "text: Continue as a visitor": "Tiếp tục mà không đăng nhập",
  "text: Sign in": "Đăng nhập",
  "text: Intake worker": "Nhân viên tiếp nhận",
  "text: Adviser": "Tư vấn viên",
  "text: Coordinator": "Điều phối viên",
  "text: Match to review": "Chờ đối chiếu",
  "text: Needs an adviser": "Chờ tư vấn viên",
  "text: Returning caller": "Người gọi lại",
  "text: Advice given": "Đã tư vấn",
  "text: Referred elsewhere": "Đã giới thiệu nơi khác",
  "text: Caller couldn't be reached": "Không liên lạc được",
  "text: Land": "Đất đai",
  "text: Marriage and family": "Hôn nhân và gia đình",
  "text: Work": "Lao động",
  "text: Loans and debts": "Vay nợ",
  "text: Inheritance": "Thừa kế",
  "text: Housing": "Nhà ở",
  "text: Other": "Khác",
  "text: Caller": "Người gọi",
  "text: Opposing party": "Bên kia",
  "text: No opposing party": "Không có bên kia",
  "text: Name not known": "Chưa rõ tên",
  "text: If there's nobody to name": "Nếu không nêu được tên ai",
  "text: Add an opposing party": "Thêm bên kia",
  "text: Only a coordinator can change or remove them afterward.": "Sau khi thêm, chỉ điều phối viên mới sửa hoặc xóa được người này.",
  "text: Add to the case": "Thêm vào hồ sơ",
  "text: Lapsed, since a party was removed": "Hết hiệu lực vì một bên đã bị xóa",
  "text: Removed from the case": "Đã xóa khỏi hồ sơ",
  "text: Remove a party only if they were entered by mistake. They then make no conflict.": "Chỉ xóa một người khi đã nhập nhầm. Người bị xóa sẽ không còn gây xung đột.",
  "text: Remove": "Xóa",
  "text: No matches": "Không tìm thấy",
  "text: Suggestions": "Gợi ý",
  "text: OK": "Đồng ý",
  "text: Notifications": "Thông báo",
  "text: This browser is too old for this page, so parts of it may not work.": "Trình duyệt quá cũ nên một số phần của trang có thể không hoạt động.",
  "text: A case can have up to eight opposing parties.": "Mỗi hồ sơ có tối đa tám người ở bên kia.",
  "text: Name an opposing party, or choose why there is none.": "Hãy nhập tên bên kia, hoặc chọn lý do không có tên.",
  "text: A password has to be 1 to 4,096 bytes.": "Mật khẩu phải dài từ 1 đến 4.096 byte.",
  "text: A service that this site needs isn't available. Please try again.": "Một dịch vụ cần thiết đang gián đoạn. Vui lòng thử lại.",
  "text: An adviser has heard this case, so only a coordinator can correct it.": "Đã có tư vấn viên nghe trình bày ở hồ sơ này, nên chỉ điều phối viên mới sửa được.",
  "text: Choose someone from another case.": "Hãy chọn một người ở hồ sơ khác.",
  "text: Each opposing party can only be listed once.": "Mỗi người ở bên kia chỉ được ghi một lần.",
  "text: Create an account first.": "Hãy tạo tài khoản trước.",
  "text: One of that match's parties has been removed.": "Một người trong mục đối chiếu này đã bị xóa khỏi hồ sơ.",
  "text: Only a coordinator can remove a party who has a match.": "Chỉ điều phối viên mới xóa được người đã có mục đối chiếu.",
  "text: Passing the case on didn't go through.": "Việc chuyển hồ sơ không thành công.",
  "text: A party with a confirmed match can't be removed until that's taken back.": "Không thể xóa người đã được xác nhận trùng khi chưa rút lại xác nhận đó.",
  "text: Sign in again first.": "Hãy đăng nhập lại trước.",
  "text: That account has been disabled.": "Tài khoản này đã bị khóa.",
  "text: That account needs a code to sign in, and this page can't take one.": "Tài khoản này cần mã để đăng nhập, nhưng trang này không nhận mã.",
  "text: That can't be done with an API key.": "Không thể làm việc này bằng khóa API.",
  "text: That case doesn't exist, or isn't open to you.": "Hồ sơ không tồn tại hoặc bạn không được xem.",
  "text: That case has already been taken, or was canceled.": "Hồ sơ đã có người nhận hoặc đã bị hủy.",
  "text: That case has been closed.": "Hồ sơ đã đóng.",
  "text: That case has to go to another adviser.": "Hồ sơ này phải do tư vấn viên khác nhận.",
  "text: That case is on hold until a coordinator has reviewed a possible match.": "Hồ sơ đang tạm giữ để điều phối viên đối chiếu một người có thể trùng.",
  "text: That case isn't being kept for anyone.": "Hồ sơ này không dành riêng cho ai.",
  "text: That code is wrong or has expired.": "Mã không đúng hoặc đã hết hạn.",
  "text: That didn't go through, because this has changed since you saw it. Please check it and try again.": "Chưa thực hiện được vì nội dung đã thay đổi từ lúc bạn xem. Vui lòng kiểm tra rồi thử lại.",
  "text: That email address already has an account. If it's yours, sign in.": "Email này đã có tài khoản. Nếu là của bạn, hãy đăng nhập.",
  "text: That isn't a valid email address.": "Địa chỉ email không hợp lệ.",
  "text: That isn't a valid name or email address.": "Tên hoặc địa chỉ email không hợp lệ.",
  "text: That isn't your current password.": "Mật khẩu hiện tại không đúng.",
  "text: That isn't your password.": "Mật khẩu không đúng.",
  "text: That match has already been decided.": "Trường hợp này đã được đối chiếu rồi.",
  "text: That name or email address already has an account.": "Tên hoặc email này đã có tài khoản.",
  "text: That name or email address already has an account. If it's yours, sign in.": "Tên hoặc email này đã có tài khoản. Nếu là của bạn, hãy đăng nhập.",
  "text: That needs a two-factor code, and this page can't take one.": "Việc này cần mã xác thực hai bước, nhưng trang này không nhận mã đó.",
  "text: That party isn't in the case.": "Người này không có trong hồ sơ.",
  "text: That password is too common.": "Mật khẩu này quá phổ biến.",
  "text: That year hasn't come yet.": "Năm sinh không thể ở tương lai.",
  "text: That's only for advisers.": "Mục này chỉ dành cho tư vấn viên.",
  "text: That's only for coordinators.": "Mục này chỉ dành cho điều phối viên.",
  "text: That's only for intake workers and coordinators.": "Mục này chỉ dành cho nhân viên tiếp nhận và điều phối viên.",
  "text: That's only for the adviser who holds the case.": "Mục này chỉ dành cho tư vấn viên đang giữ hồ sơ.",
  "text: The password is too long. It can be at most {count} bytes.": "Mật khẩu quá dài, tối đa {count} byte.",
  "text: The password is too long. It can have at most {count} characters.": "Mật khẩu quá dài, tối đa {count} ký tự.",
  "text: The password is too short. It needs at least {count} characters.": "Mật khẩu quá ngắn, cần ít nhất {count} ký tự.",
  "text: There have been too many attempts. Try again later.": "Đã thử quá nhiều lần. Hãy thử lại sau.",
  "text: They can't be one person, since they oppose each other in case {number}.": "Không thể là một người, vì họ là hai bên tranh chấp trong hồ sơ {number}.",
  "text: This link has been used or has expired.": "Liên kết đã được dùng hoặc đã hết hạn.",
  "text: This site can't send email yet.": "Hệ thống chưa gửi được email.",
  "text: This site has no room to save that. Please try again later.": "Hệ thống không còn chỗ lưu. Vui lòng thử lại sau.",
  "text: Those details don't match an account.": "Thông tin không khớp với tài khoản nào.",
  "text: Those two already have a match, in this case or in another of theirs.": "Hai người này đã có mục đối chiếu, ở hồ sơ này hoặc hồ sơ khác của họ.",
  "text: You don't have enough storage left for that.": "Bạn không còn đủ dung lượng lưu trữ.",
  "text: You sign in with your organization's account, so you can't add another way to sign in.": "Bạn đăng nhập bằng tài khoản của tổ chức nên không thể thêm cách đăng nhập khác."
}
